// A change of words or numbers moves no drawing or button up or down, and the page still fits.
import test_tabs { BoundingBox, BrowserTab, css, wait }
import ./geometry { Point }
import ./helpers/controls { handful, pinch, slide, steer_to }
import ./helpers/drawings { ring }
import ./helpers/grains { even_split_grain, middle_grain }
import ./helpers/layout { Pointer, expect_in_view, open_with, sliders, windows }
import ./helpers/readouts { told }
import ./helpers/scenes { every_wording, go_to }
import ./helpers/stacks { at_each_turn }

with test_tabs

const jade_grain = Point { x: 339, y: -678 }

fn scroll_down(tab: BrowserTab, pixels: F64) { tab.scroll_by(css(sliders), 0.0, pixels) }

fn scroll_to_foot(tab: BrowserTab) { scroll_down(tab, 5000.0) }

// The top and the bottom of each box.
fn edges(boxes: [BoundingBox]) -> List<F64> { boxes.flat_map(box => [box.y, box.y + box.height]) }

// How far down the window the map, the large picture and each button are.
fn levels(tab: BrowserTab) -> List<F64> { edges(tab.bounding_boxes(css("#map, #picture, button"))) }

fn furthest_move(before: [F64], after: [F64]) -> F64 {
  expect before.size == after.size
  List.filled_by(before.size, at => (after[at] - before[at]).abs()).max() else panic("no levels")
}

fn expect_to_stay_put(tab: BrowserTab, before: [F64]) {
  expect furthest_move(before, levels(tab)) <= 2.0
}

// Presses a point of the large picture, without scrolling.
fn press_picture(tab: BrowserTab, pointer: Pointer, point: Point) {
  (x, y) = (F64(point.x), F64(point.y))
  if pointer == :finger {
    tab.finger_down(css("#picture svg"), x, y)
    tab.finger_up()
  } else {
    tab.point_at(css("#picture svg"), x, y)
    tab.pointer_down()
    tab.pointer_up()
  }
}

test "at the foot of a phone's page, a touched grain stays under the finger" {
  set_time_limit(120s)
  pointer = each(Pointer.all)
  tab = open_with(pointer, 390, 800)
  scroll_to_foot(tab)
  before = levels(tab)
  for _ in 0..2 {
    press_picture(tab, pointer, jade_grain)
    expect ring(tab, "#picture") == jade_grain and told(tab).contains("This jade grain")
    expect_to_stay_put(tab, before)
  }

  tab.click("Let it go")
  expect_to_stay_put(tab, before)
}

test "nothing moves when a pinch's story loses a sentence, or gets it back" {
  set_time_limit(120s)
  tab = open_with(:finger, 375, 667)
  steer_to(tab, jade_grain)
  tab.click(pinch)
  scroll_to_foot(tab)
  before = levels(tab)
  for minutes in [0, 1] {
    slide(tab, minutes: minutes)
    expect told(tab).contains("Unswept") == (minutes > 0)
    expect_to_stay_put(tab, before)
  }
}

// In each window, how far down the page everything is, and where the page ends. If none of that
// changes, there's no reason to slide, however far it's scrolled. Nothing may spill out sideways,
// from the page or from any part of it that has words.
fn layouts(tab: BrowserTab) -> List<List<F64>> {
  windows.map(((width, height)) => {
    tab.resize(width, height)
    expect not tab.overflows_horizontally(css("html, #viewer, hgroup, .story, {sliders}"))
    boxes = tab.bounding_boxes(css("main, #map, #picture, button"))

    // The last is Play, which is fixed to the window.
    (on_page, play) = (boxes[..boxes.size - 1], boxes[boxes.size - 1..])
    edges(on_page).map(edge => edge - boxes[0].y) + edges(play)
  })
}

fn expect_the_same_layouts(tab: BrowserTab, before: [List<F64>]) {
  after = layouts(tab)
  var shifted = List<(Int, Int)>()
  for at, window in windows {
    if furthest_move(before[at], after[at]) > 2.0 { shifted.push(window) }
  }

  expect shifted == []
}

// No slider changes the words round a full stack.
fn open_full_stack(pointer: Pointer) -> BrowserTab {
  tab = open_with(pointer, 1280, 800)
  tab.click("Lay all pictures together")
  wait(5s)
  tab
}

test "in any window, no grain's story moves anything, and nor does letting it go" {
  set_time_limit(300s)
  tab = open_full_stack(each(Pointer.all))
  before = layouts(tab)
  steer_to(tab, middle_grain)
  for (year, words) in [(0, "is waiting"), (15, "has left"), (60, "there it stays")] {
    slide(tab, year: year)
    expect told(tab).contains(words)
    expect_the_same_layouts(tab, before)
  }

  tab.click(handful)
  tab.click("Let it go")
  expect_the_same_layouts(tab, before)
}

test "in any window, no group's story moves anything, from the shortest to the longest" {
  set_time_limit(300s)
  tab = open_full_stack(each(Pointer.all))
  steer_to(tab, even_split_grain)
  tab.click(pinch)
  before = layouts(tab)
  slide(tab, minutes: 0)
  expect told(tab) == "All 100 grains of this pinch end up at the Footbridge."
  expect_the_same_layouts(tab, before)

  steer_to(tab, middle_grain)
  tab.click(handful)
  slide(tab, minutes: 55)
  expect told(tab).contains("This handful of 400 ends up at all nine stops.")
  expect told(tab).contains("Unswept, it would have ended up at all nine stops.")
  expect_the_same_layouts(tab, before)
}

test "starting a group moves no drawing or button from under the visitor's finger" {
  set_time_limit(120s)
  (width, height) = each((1380, 860), (1280, 620), (844, 390), (390, 800))
  tab = open_with(:mouse, width, height)
  tab.click("One grain")
  targets = css("#laid, #picture, #map, .story button, #viewer button")
  before = tab.bounding_boxes(targets)
  tab.click(handful)
  expect tab.bounding_boxes(targets) == before
}

test "on a phone, a group's stack moves no button, and they're clear of the sliders" {
  set_time_limit(300s)
  (width, height) = each((390, 800), (375, 667), (360, 740))
  tab = open_with(:finger, width, height)
  slide(tab, year: 60)
  tab.click(each(pinch, handful))
  tab.tap("Sea")
  before = levels(tab)
  tab.click("Lay all pictures together")
  expect at_each_turn(tab, () => expect_to_stay_put(tab, before)).size == 9
  tab.click("Take the pictures apart")
  expect_to_stay_put(tab, before)
  expect_in_view(tab, "#picture, #viewer button", count: 3)
}

test "on the narrowest phone, a stack moves neither button to another row" {
  set_time_limit(120s)
  tab = open_with(each(Pointer.all), 320, 640)
  tab.click("Footbridge")
  before = levels(tab)
  tab.click("Lay all pictures together")
  expect at_each_turn(tab, () => expect_to_stay_put(tab, before)).size == 10
  tab.click("Take the pictures apart")
  expect_to_stay_put(tab, before)
}

test "in any window, no group, caption, suggestion or setting moves anything" {
  set_time_limit(600s)
  tab = open_with(each(Pointer.all), 1280, 800)
  before = layouts(tab)
  tab.click(handful)
  for scene in every_wording {
    go_to(tab, scene)
    expect_the_same_layouts(tab, before)
  }
}

test "in any window, no turn of a stack moves anything" {
  set_time_limit(600s)
  tab = open_with(each(Pointer.all), 1280, 800)
  before = layouts(tab)
  tab.click(handful)
  slide(tab, year: 60)
  tab.click("Lay all pictures together")
  expect at_each_turn(tab, () => expect_the_same_layouts(tab, before)).size == 9
  tab.click("Take the pictures apart")
  expect_the_same_layouts(tab, before)
}

// A browser scrolls by itself to keep up with words that move at the top of the window.
test "however far a page is scrolled, a change of words leaves it there" {
  set_time_limit(300s)
  (width, height) = each((390, 800), (320, 300), (844, 390), (1380, 360))
  tab = open_with(:finger, width, height)
  tab.click(handful)
  scroll_to_foot(tab)
  for _ in 0..12 {
    before = levels(tab)
    for (minutes, year) in [(0, 0), (3, 24)] {
      slide(tab, minutes: minutes, year: year)
      expect_to_stay_put(tab, before)
      tab.fire_event(css(".controls > button"), "click")
      expect_to_stay_put(tab, before)
    }

    scroll_down(tab, -25.0)
  }
}
