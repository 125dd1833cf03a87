// The windows that the layout is tried in, and what it means to be in view.
import test_tabs { BrowserTab, css, open_blank_tab }

// Phones both ways up, tablets and desktops, and short windows on each side of the layout's breaks.
pub const windows: List<(Int, Int)> = [
  (320, 640), (360, 740), (375, 667), (390, 800), (568, 320), (667, 375), (844, 390), (932, 430),
  (800, 1000), (1000, 700), (1280, 620), (1380, 860), (2560, 1300),
  (320, 300), (768, 300), (769, 300), (960, 300), (961, 300), (1380, 360),
]

// A touch screen gets larger words and buttons, so it lays the same window out differently.
pub type Pointer = finger | mouse

pub fn open_with(pointer: Pointer, width: Int, height: Int) -> BrowserTab {
  tab = open_blank_tab()
  if pointer == :finger { tab.add_touch_screen() }
  tab.resize(width, height)
  tab.visit("/")
  tab
}

pub fn expect_in_view(tab: BrowserTab, selector: Str, count: Int) {
  sliders = tab.bounding_box(css("[aria-label=Sliders]"))
  boxes = tab.bounding_boxes(css(selector))
  expect boxes.size == count
  for box in boxes {
    expect 0.0 <= box.y and box.y + box.height <= sliders.y
    expect 0.0 <= box.x and box.x + box.width <= sliders.width
  }
}

pub fn expect_whole_on_screen(tab: BrowserTab, selector: Str, width: Int, height: Int) {
  box = tab.bounding_box(css(selector))
  expect 0.0 <= box.x and box.x + box.width <= F64(width)
  expect 0.0 <= box.y and box.y + box.height <= F64(height)
}
