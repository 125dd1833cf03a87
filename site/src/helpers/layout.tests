// The windows that the layout is tried in, and what it means to be in view.
import test_tabs { BoundingBox, BrowserTab, css, open_blank_tab }

// Phones both ways up, tablets and desktops, and short windows on each side of the layout's breaks.
pub const windows: List<(Int, Int)> = [
  (320, 640), (360, 740), (375, 667), (390, 800), (568, 320), (667, 375), (844, 390), (932, 430),
  (800, 1000), (1000, 700), (1280, 620), (1380, 860), (2560, 1300),
  (320, 300), (768, 300), (769, 300), (960, 300), (961, 300), (1380, 360),
]

// A touch screen gets larger words and buttons, so it lays the same window out differently.
pub type Pointer = finger | mouse

pub fn open_with(pointer: Pointer, width: Int, height: Int, pixel_ratio: F64 = 1.0) -> BrowserTab {
  tab = open_blank_tab()
  if pointer == :finger { tab.add_touch_screen() }
  tab.resize(width, height, pixel_ratio: pixel_ratio)
  tab.visit("/")
  tab
}

pub const sliders = "[aria-label=Sliders]"

// `selector` must find `count` elements, which are whole in the window and clear of the sliders.
pub fn expect_in_view(tab: BrowserTab, selector: Str, count: Int = 1) {
  bar = tab.bounding_box(css(sliders))
  expect_inside(
    tab,
    selector,
    BoundingBox { x: 0.0, y: 0.0, width: bar.width, height: bar.y },
    count: count,
  )
}

// `selector` must find `count` elements, and no part of any may be outside `area`.
pub fn expect_inside(tab: BrowserTab, selector: Str, area: BoundingBox, count: Int = 1) {
  boxes = tab.bounding_boxes(css(selector))
  expect boxes.size == count
  for box in boxes {
    expect area.x <= box.x and box.x + box.width <= area.x + area.width
    expect area.y <= box.y and box.y + box.height <= area.y + area.height
  }
}

pub fn expect_no_overlaps(tab: BrowserTab, selector: Str) {
  boxes = tab.bounding_boxes(css(selector))
  for at, box in boxes { expect not boxes[..at].any(other => other.overlaps(box)) }
}

pub fn whole_window(width: Int, height: Int) -> BoundingBox {
  BoundingBox { x: 0.0, y: 0.0, width: F64(width), height: F64(height) }
}
