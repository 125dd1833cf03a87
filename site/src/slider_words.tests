// Each slider's name and setting are whole and apart, and no setting moves a track.
import test_tabs { BoundingBox, BrowserTab, css, wait }
import ./helpers/controls { slide }
import ./helpers/layout {
  Pointer, expect_in_view, expect_inside, expect_no_overlaps, open_with, sliders, whole_window,
  windows,
}
import ./helpers/readouts { settings }

with test_tabs

fn tracks(tab: BrowserTab) -> List<BoundingBox> { tab.bounding_boxes(css("{sliders} input")) }

// Words can spill out of their box, so the boxes tell how far apart they are only if none does.
fn expect_whole_and_apart(tab: BrowserTab, lines: Int = 1) {
  expect not tab.overflows_horizontally(css("html, {sliders} label, .setting"))
  names = tab.bounding_boxes(css("{sliders} label"))
  shown = tab.bounding_boxes(css(".setting"))
  expect names.size == 3 and shown.size == 3
  for at, name in names { expect shown[at].x - (name.x + name.width) >= 6.0 }

  expect_no_overlaps(tab, "{sliders} :is(label, .setting, input, small, button)")

  // Words can't be made to fit by shrinking them, or by stacking them until they hide the page.
  for words in names + shown { expect 18.0 <= words.height <= 25.0 * F64(lines) }
}

fn choose_long_settings(tab: BrowserTab) {
  slide(tab, minutes: 44, rain: 7, week: 13)
  expect settings(tab) == ["Longer, 44 min", "Torrential", "Under a year"]
}

test "on a phone that's on its side, a patient sweep is clear of its name, and the Sea is in view" {
  set_time_limit(120s)
  tab = open_with(:finger, 844, 390)
  slide(tab, minutes: 55)
  expect settings(tab)[0] == "Patient, 55 min"
  expect_whole_and_apart(tab)
  tab.tap("Sea")
  expect_in_view(tab, "#picture, #viewer button", count: 3)
}

test "on a tablet, Keep sweeping never crowds the setting or moves a track" {
  set_time_limit(300s)
  tab = open_with(:finger, 820, 1180)
  expect settings(tab)[0] == "Brief, 3 min"
  before = tracks(tab)
  tab.tap("Keep sweeping")
  for _ in 0..70 {
    expect_whole_and_apart(tab)
    expect tracks(tab) == before
    wait(100ms)
  }

  expect settings(tab)[0] == "Patient, 60 min"
}

test "with a finger, long settings are clear of their names, and all of Play is on the screen" {
  set_time_limit(120s)
  tab = open_with(:finger, 769, 300)
  choose_long_settings(tab)
  for (width, height) in [(769, 300), (320, 640), (768, 300), (812, 375), (860, 400), (932, 430)] {
    tab.resize(width, height)
    expect_whole_and_apart(tab)
    expect_inside(tab, ".play", whole_window(width, height))
  }
}

test "with a mouse, long settings are clear of their names, and a laptop needs no scrolling" {
  set_time_limit(120s)
  (width, height) = each((769, 300), (1280, 620), (1380, 860))
  tab = open_with(:mouse, width, height)
  choose_long_settings(tab)
  expect_whole_and_apart(tab)
  expect_inside(tab, ".play", whole_window(width, height))
  if width >= 1280 {
    expect_in_view(tab, ".stage button, .story p", count: 17)
    expect tab.bounding_box(css("main")).height == F64(height)
  }
}

// Checks the words at each of these sizes of window, and returns where the tracks are in each.
fn tracks_at(tab: BrowserTab, sizes: [(Int, Int)], lines: Int) -> List<List<BoundingBox>> {
  sizes.map(((width, height)) => {
    tab.resize(width, height)
    expect_whole_and_apart(tab, lines: lines)
    expect_inside(tab, ".play", whole_window(width, height))
    tracks(tab)
  })
}

// Goes from short settings to the longest. test/wide_font.py calls this too.
fn expect_room_for_the_words(pointer: Pointer, sizes: [(Int, Int)], lines: Int = 1) {
  tab = open_with(pointer, 1280, 800)
  slide(tab, minutes: 0, rain: 0, year: 60)
  expect settings(tab) == ["Not at all", "Mist", "60 years"] and tab.is_visible("Replay")
  before = tracks_at(tab, sizes, lines)

  choose_long_settings(tab)
  slide(tab, minutes: 55)
  expect tracks_at(tab, sizes, lines) == before
}

test "in any window, and at each width from 769 to 900, the words fit and the tracks hold still" {
  set_time_limit(600s)
  each_width = List.filled_by(900 - 768, at => (769 + at, 390))
  expect_room_for_the_words(each(Pointer.all), windows + each_width)
}

// These are the narrowest windows with the sliders on two rows, and on one.
test "where there's least room, every setting fits, and none moves a track" {
  set_time_limit(600s)
  (width, height) = each((320, 640), (769, 300))
  tab = open_with(each(Pointer.all), width, height)
  before = tracks(tab)
  var seen = Set<Text>()
  for step in 0..=61 {
    slide(tab, minutes: step % 61, rain: step % 9)
    if step <= 60 { slide(tab, year: step) } else { slide(tab, week: 13) }
    for setting in settings(tab) { _ = seen.add(setting) }
    expect_whole_and_apart(tab)
    expect tracks(tab) == before
  }

  expect seen.size == 61 + 9 + 62
}
