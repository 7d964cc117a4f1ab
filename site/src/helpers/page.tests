// Helpers that open the page, work it and read it.
import json { Json }
import test_tabs { BrowserTab, TestColor, css, open_blank_tab, open_tab, wait }
import ../tank/tank { Tank }

// ---- Opening it

// A few frames a second are enough, and make a long wait cheap.
pub fn open_page() -> BrowserTab {
  tab = open_tab("/")
  tab.set_frame_rate(4)
  tab
}

pub fn start_game(founder: Str = "Rapallo") -> BrowserTab {
  tab = open_page()
  tab.click(founder)
  tab.click("Release the larva")
  tab
}

// Halfway through day 10, when Nori, Pip and Luma are all medusae.
pub fn start_with_swimmers() -> BrowserTab {
  tab = start_game()
  wait(6s)
  tab.click("Feed Nori")
  wait_days(8)
  tab
}

pub fn open_saved(kept: Tank, followed: Size = 0) -> BrowserTab {
  open_with_storage(save_of(json.encode(kept), followed: followed))
}

pub fn open_with_storage(text: Str) -> BrowserTab {
  tab = open_blank_tab()
  tab.store(:local, "colony", text)
  tab.visit("/")
  tab.set_frame_rate(4)
  tab
}

// With no colony, it opens on the founders.
pub fn open_on_phone(kept: Tank?, width: Int, height: Int) -> BrowserTab {
  tab = open_blank_tab()
  tab.add_touch_screen()
  tab.resize(width, height)
  if kept is some(tank) { store_tank(tab, tank) }
  tab.visit("/")
  tab.set_frame_rate(4)
  tab
}

// ---- Its save

// A save as the first version wrote it, which every later one has to read. It takes the tank's
// JSON, so that an old tank can be saved just as it was.
pub fn save_of(tank_json: Str, followed: Size = 0) -> Text {
  `{"tank":` + tank_json + `,"followed":` + "{followed}}"
}

// An open page takes this for another tab's save.
pub fn store_tank(tab: BrowserTab, kept: Tank) {
  tab.store(:local, "colony", save_of(json.encode(kept)))
}

data Stored { tank: Tank }
Stored is Json

pub fn stored_tank(tab: BrowserTab) -> Tank {
  json.decode<Stored>(tab.stored(:local, "colony") else "").tank
}

// ---- Working it

pub fn wait_days(days: Int) { wait(2400ms * days) }

pub fn play_on(tab: BrowserTab) {
  tab.click("Resume")
  wait(500ms)
}

pub fn let_go(tab: BrowserTab, button: Str = "Start over") {
  tab.click(button)
  tab.click("Let it go")
}

fn pixels_per_unit(tab: BrowserTab) -> F64 { tab.bounding_box(css("#tank")).width / 960.0 }

pub fn point(tab: BrowserTab, x: F64, y: F64) {
  tab.point_at(css("#tank"), x * pixels_per_unit(tab), y * pixels_per_unit(tab))
}

pub fn tap_tank(tab: BrowserTab, x: F64, y: F64) {
  point(tab, x, y)
  tab.pointer_down()
  tab.pointer_up()
}

// The founder always settles here.
pub fn tap_first_polyp(tab: BrowserTab) { tap_tank(tab, 454.0, 462.0) }

// ---- Reading it

// The day, the number living and the number of returns to youth.
pub fn tally(tab: BrowserTab) -> List<Text> { tab.texts(css(".tally dd")) }

// The points, and what's said of the medal.
pub fn score(tab: BrowserTab) -> List<Text> { tab.texts(css(".score dd")) }

pub fn meals(tab: BrowserTab) -> Text { tab.texts(css(".meals"))[0] }

pub fn hint_in(tab: BrowserTab) -> Text { tab.texts(css(".hint p"))[0] }

// The stage, age and origin of the animal that's being followed.
pub fn summary(tab: BrowserTab) -> Text { tab.texts(css(".summary"))[0] }

pub fn doing(tab: BrowserTab) -> Text { tab.texts(css(".doing"))[0] }

// The status, and what the panel says that the reserves are for.
pub fn panel_in(tab: BrowserTab) -> List<Text> { tab.texts(css(".doing, .reading .muted"))[..2] }

pub fn prospect(tab: BrowserTab) -> Text { tab.texts(css(".prospect"))[0] }

// What the ending says after its first sentence.
pub fn results(tab: BrowserTab) -> List<Text> { tab.texts(css(".ending p"))[1..] }

pub fn color_in_tank(tab: BrowserTab, x: F64, y: F64) -> TestColor {
  tab.color_at(css("#tank"), x * pixels_per_unit(tab), y * pixels_per_unit(tab))
}
