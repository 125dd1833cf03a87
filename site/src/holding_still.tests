// A change of words or numbers moves no drawing or button up or down.
import test_tabs { BoundingBox, BrowserTab, css }
import ./geometry { Point }
import ./reading { Pointer, open_with, pinch, ring, steer_to }

with test_tabs

const jade_grain = Point { x: 339, y: -678 }

fn scroll_down(tab: BrowserTab, pixels: F64) {
  tab.scroll_by(css("[aria-label=Sliders]"), 0.0, pixels)
}

fn scroll_to_foot(tab: BrowserTab) { scroll_down(tab, 5000.0) }

// The top and the bottom of each box.
fn edges(boxes: [BoundingBox]) -> List<F64> { boxes.flat_map(box => [box.y, box.y + box.height]) }

// How far down the window the map, the large picture and each button are.
fn levels(tab: BrowserTab) -> List<F64> { edges(tab.bounding_boxes(css("#map, #picture, button"))) }

fn furthest_move(before: [F64], after: [F64]) -> F64 {
  expect before.size == after.size
  List.filled_by(before.size, at => (after[at] - before[at]).abs()).max() else panic("no levels")
}

fn expect_to_stay_put(tab: BrowserTab, before: [F64]) {
  expect furthest_move(before, levels(tab)) <= 2.0
}

// Presses a point of the large picture, without scrolling.
fn press_picture(tab: BrowserTab, pointer: Pointer, point: Point) {
  (x, y) = (F64(point.x), F64(point.y))
  if pointer == :finger {
    tab.finger_down(css("#picture svg"), x, y)
    tab.finger_up()
  } else {
    tab.point_at(css("#picture svg"), x, y)
    tab.pointer_down()
    tab.pointer_up()
  }
}

test "at the foot of a phone's page, a touched grain stays under the finger" {
  set_time_limit(120s)
  pointer = each(Pointer.all)
  tab = open_with(pointer, 390, 800)
  scroll_to_foot(tab)
  before = levels(tab)
  for _ in 0..2 {
    press_picture(tab, pointer, jade_grain)
    expect ring(tab, "#picture") == jade_grain and tab.has_text(css(".story"), "This jade grain")
    expect_to_stay_put(tab, before)
  }

  tab.click("Let it go")
  expect_to_stay_put(tab, before)
}

test "nothing moves when a pinch's story loses a sentence, or gets it back" {
  set_time_limit(120s)
  tab = open_with(:finger, 375, 667)
  steer_to(tab, jade_grain)
  tab.click(pinch)
  scroll_to_foot(tab)
  before = levels(tab)
  for minutes in [0, 1] {
    tab.type("Sweeping", "{minutes}")
    expect tab.has_text(css(".story"), "Unswept") == (minutes > 0)
    expect_to_stay_put(tab, before)
  }
}
