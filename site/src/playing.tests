// Helpers for the page tests.
import test_tabs { BrowserTab, TestColor, css, open_tab, wait }

pub fn start_game(founder: Str = "Rapallo") -> BrowserTab {
  tab = open_tab("/")
  tab.set_frame_rate(4)
  tab.click(founder)
  tab.click("Release the larva")
  tab
}

pub fn wait_days(days: Int) { wait(2400ms * days) }

// The day, the number living and the number of returns to youth.
pub fn tally(tab: BrowserTab) -> List<Text> { tab.texts(css(".tally dd")) }

fn pixels_per_unit(tab: BrowserTab) -> F64 { tab.bounding_box(css("#tank")).width / 960.0 }

pub fn color_in_tank(tab: BrowserTab, x: F64, y: F64) -> TestColor {
  tab.color_at(css("#tank"), x * pixels_per_unit(tab), y * pixels_per_unit(tab))
}

pub fn point(tab: BrowserTab, x: F64, y: F64) {
  tab.point_at(css("#tank"), x * pixels_per_unit(tab), y * pixels_per_unit(tab))
}

pub fn tap_tank(tab: BrowserTab, x: F64, y: F64) {
  point(tab, x, y)
  tab.pointer_down()
  tab.pointer_up()
}

// The founder always settles here.
pub fn tap_first_polyp(tab: BrowserTab) { tap_tank(tab, 454.0, 462.0) }

pub fn meals(tab: BrowserTab) -> Text { tab.texts(css(".meals"))[0] }

// Halfway through day 10, when Nori, Pip and Luma are all medusae.
pub fn start_with_swimmers() -> BrowserTab {
  tab = start_game()
  wait(6s)
  tab.click("Feed Nori")
  wait_days(8)
  tab
}

// The stage, age and origin of the animal that's being followed.
pub fn summary(tab: BrowserTab) -> Text { tab.texts(css(".summary"))[0] }
