// Each slider's name and setting are whole and apart, and no setting moves a track.
import test_tabs { BoundingBox, BrowserTab, css, wait }
import ./reading { Pointer, expect_in_view, expect_whole_on_screen, open_with }

with test_tabs

const sliders = "[aria-label=Sliders]"

fn settings(tab: BrowserTab) -> List<Text> { tab.texts(css(".setting")) }

fn tracks(tab: BrowserTab) -> List<BoundingBox> { tab.bounding_boxes(css("{sliders} input")) }

// Words can spill out of their box, so the boxes tell how far apart they are only if none does.
fn expect_whole_and_apart(tab: BrowserTab) {
  expect not tab.overflows_horizontally(css("html, {sliders} label, .setting"))
  names = tab.bounding_boxes(css("{sliders} label"))
  shown = tab.bounding_boxes(css(".setting"))
  expect names.size == 3 and shown.size == 3
  for at, name in names { expect shown[at].x - (name.x + name.width) >= 6.0 }
}

fn choose_long_settings(tab: BrowserTab) {
  tab.type("Sweeping", "44")
  tab.type("Rains", "7")
  tab.type("Years", "13")
  expect settings(tab) == ["Longer, 44 min", "Torrential", "Under a year"]
}

test "on a phone that's on its side, a patient sweep is clear of its name, and the Sea is in view" {
  set_time_limit(120s)
  tab = open_with(:finger, 844, 390)
  tab.type("Sweeping", "55")
  expect settings(tab)[0] == "Patient, 55 min"
  expect_whole_and_apart(tab)
  tab.tap("Sea")
  expect_in_view(tab, "#picture, #viewer button", 3)
}

test "on a tablet, Keep sweeping never crowds the setting or moves a track" {
  set_time_limit(300s)
  tab = open_with(:finger, 820, 1180)
  expect settings(tab)[0] == "Brief, 3 min"
  before = tracks(tab)
  tab.tap("Keep sweeping")
  for _ in 0..70 {
    expect_whole_and_apart(tab)
    expect tracks(tab) == before
    wait(100ms)
  }

  expect settings(tab)[0] == "Patient, 60 min"
}

test "with a finger, long settings are clear of their names, and all of Play is on the screen" {
  set_time_limit(120s)
  tab = open_with(:finger, 769, 300)
  choose_long_settings(tab)
  for (width, height) in [(769, 300), (320, 640), (768, 300), (812, 375), (860, 400), (932, 430)] {
    tab.resize(width, height)
    expect_whole_and_apart(tab)
    expect_whole_on_screen(tab, ".play", width, height)
  }
}

test "with a mouse, long settings are clear of their names, and a laptop needs no scrolling" {
  set_time_limit(120s)
  (width, height) = each((769, 300), (1280, 620), (1380, 860))
  tab = open_with(:mouse, width, height)
  choose_long_settings(tab)
  expect_whole_and_apart(tab)
  expect_whole_on_screen(tab, ".play", width, height)
  if width >= 1280 {
    expect_in_view(tab, ".stage button, .story p", 17)
    expect tab.bounding_box(css("main")).height == F64(height)
  }
}
