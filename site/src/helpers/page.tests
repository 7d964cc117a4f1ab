// Helpers that open the page, work it and read it.
import json
import test_tabs { BrowserTab, TestColor, css, open_blank_tab, open_tab, wait }
import ../tank/tank { Tank }

pub fn start_game(founder: Str = "Rapallo") -> BrowserTab {
  tab = open_tab("/")
  tab.set_frame_rate(4)
  tab.click(founder)
  tab.click("Release the larva")
  tab
}

pub fn wait_days(days: Int) { wait(2400ms * days) }

// The day, the number living and the number of returns to youth.
pub fn tally(tab: BrowserTab) -> List<Text> { tab.texts(css(".tally dd")) }

fn pixels_per_unit(tab: BrowserTab) -> F64 { tab.bounding_box(css("#tank")).width / 960.0 }

pub fn color_in_tank(tab: BrowserTab, x: F64, y: F64) -> TestColor {
  tab.color_at(css("#tank"), x * pixels_per_unit(tab), y * pixels_per_unit(tab))
}

pub fn point(tab: BrowserTab, x: F64, y: F64) {
  tab.point_at(css("#tank"), x * pixels_per_unit(tab), y * pixels_per_unit(tab))
}

pub fn tap_tank(tab: BrowserTab, x: F64, y: F64) {
  point(tab, x, y)
  tab.pointer_down()
  tab.pointer_up()
}

// The founder always settles here.
pub fn tap_first_polyp(tab: BrowserTab) { tap_tank(tab, 454.0, 462.0) }

pub fn meals(tab: BrowserTab) -> Text { tab.texts(css(".meals"))[0] }

// Halfway through day 10, when Nori, Pip and Luma are all medusae.
pub fn start_with_swimmers() -> BrowserTab {
  tab = start_game()
  wait(6s)
  tab.click("Feed Nori")
  wait_days(8)
  tab
}

// The stage, age and origin of the animal that's being followed.
pub fn summary(tab: BrowserTab) -> Text { tab.texts(css(".summary"))[0] }

pub fn open_saved(kept: Tank, followed: Size = 0) -> BrowserTab {
  open_with_storage(`{"tank":` + json.encode(kept) + `,"followed":` + "{followed}}")
}

pub fn open_with_storage(text: Str) -> BrowserTab {
  tab = open_blank_tab()
  tab.store(:local, "colony", text)
  tab.visit("/")
  tab.set_frame_rate(4)
  tab
}

// With no colony, it opens on the founders.
pub fn open_on_phone(kept: Tank?, width: Int, height: Int) -> BrowserTab {
  tab = open_blank_tab()
  tab.add_touch_screen()
  tab.resize(width, height)
  if kept is some(tank) {
    tab.store(:local, "colony", `{"tank":` + json.encode(tank) + "}")
  }

  tab.visit("/")
  tab.set_frame_rate(4)
  tab
}
