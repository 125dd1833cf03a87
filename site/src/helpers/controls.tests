// Works the page as a visitor would.
import test_tabs { BrowserTab, css, open_tab }
import ../geometry { Point }
import ./drawings { ring }

// Moves the sliders that are named, from left to right. Years takes either a year or a week.
pub fn slide(
  tab: BrowserTab,
  minutes: Int? = none,
  rain: Int? = none,
  year: Int? = none,
  week: Int? = none,
) {
  if minutes is some(setting) { tab.type("Sweeping", "{setting}") }
  if rain is some(setting) { tab.type("Rains", "{setting}") }
  if year is some(setting) { tab.type("Years", "{setting * 52}") }
  if week is some(setting) { tab.type("Years", "{setting}") }
}

pub fn touch(tab: BrowserTab, disc: Str, point: Point) {
  scale = tab.bounding_box(css(disc)).width / 2100.0
  tab.point_at(css(disc), F64(point.x + 1050) * scale, F64(point.y + 1050) * scale)
  tab.pointer_down()
  tab.pointer_up()
}

pub fn key_toward(from: Point, to: Point) -> Str {
  (across, down) = (to.x - from.x, to.y - from.y)
  if across.abs() > down.abs() or across == down {
    return if across > 0 { "right" } else { "left" }
  }

  if down > 0 { "down" } else { "up" }
}

// Follows the grain that was laid at `home`, by the arrow keys.
pub fn steer_to(tab: BrowserTab, home: Point) {
  tab.press_in(css("#laid"), "up")
  for _ in 0..300 {
    here = ring(tab, "#laid")
    if here == home { return }
    tab.press(key_toward(here, home))
  }

  panic("the arrows found no grain there")
}

pub const pinch = "Pinch"
pub const handful = "Handful"

// Opens the page, and follows a pinch or a handful round the grain that was laid at `home`.
pub fn open_following(amount: Str, home: Point) -> BrowserTab {
  tab = open_tab("/")
  steer_to(tab, home)
  tab.click(amount)
  tab
}
