// Helpers that work the page, and read its drawings back.
import test_tabs { BrowserTab, css, open_blank_tab, open_tab }
import ./geometry { Point }
import ./pattern { Color }

pub data Dot { at: Point, color: Color }

// The dots that are drawn inside the element that `selector` finds, from top to bottom.
pub fn drawn(tab: BrowserTab, selector: Str) -> List<Dot> {
  var found = List<Dot>()
  for at, path in paths_in(tab, selector) { found.append(dots_in(path, Color.all[at])) }
  in_order(found)
}

// The dots in an <svg>'s groups, in the order that the browser paints them.
pub fn painted(tab: BrowserTab, svg: Str) -> List<Dot> {
  var found = List<Dot>()
  for group in 1..=tab.count(css("{svg} > g")) {
    paths = "{svg} > g:nth-of-type({group}) > path"
    for at in 1..=tab.count(css(paths)) {
      path = css("{paths}:nth-of-type({at})")
      classes = tab.attribute(path, "class") else ""
      color = Color.all.first_where(one => classes.contains(one.name)) else panic("that isn't sand")
      found.append(dots_in(tab.attribute(path, "d") else "", color))
    }
  }

  found
}

// The dots that stand out inside the element that `selector` finds. Each must have a rim.
pub fn bright(tab: BrowserTab, selector: Str) -> List<Dot> {
  found = drawn(tab, "{selector} .bright > g:first-of-type")
  expect drawn(tab, "{selector} .bright > g:last-of-type") == found
  expect rims(tab, selector) == found.map(dot => dot.at)
  found
}

pub fn rims(tab: BrowserTab, selector: Str) -> List<Point> {
  path = tab.attribute(css("{selector} .rims"), "d") else panic("there are no rims")
  in_order(dots_in(path, :chalk)).map(dot => dot.at)
}

fn dots_in(path: Str, color: Color) -> List<Dot> {
  var found = List<Dot>()
  for piece in path.replace("M", "").split_text("h0") {
    (x, some(y)) = piece.cut(' ') else continue
    found.push(Dot { at: Point { x: number(x), y: number(y) }, color })
  }

  found
}

// Each color's path. If the drawing is in layers, theirs are joined.
fn paths_in(tab: BrowserTab, selector: Str) -> List<Text> {
  groups = tab.count(css("{selector} > g[stroke-width]"))
  var layers = List.filled_by(groups, at => "{selector} > g:nth-of-type({at + 1})")
  if groups <= 1 { layers = [selector] }
  Color.all.map(color => layers.map(layer => path_of(tab, layer, color)).join(""))
}

fn path_of(tab: BrowserTab, selector: Str, color: Color) -> Text {
  tab.attribute(css("{selector} path.{color.name}"), "d") else panic("there's no path")
}

pub fn in_order(dots: [Dot]) -> List<Dot> {
  dots.sorted_by(dot => (dot.at.y, dot.at.x, Int(dot.color)))
}

pub fn number(text: Str) -> Int {
  text.replace(",", "").to_int() else panic("that isn't a number")
}

// The counts on the map, from the Pouring Steps down to the Sea, and then the travelers'.
pub fn counts(tab: BrowserTab) -> List<Int> {
  tab.texts(css(".station .count")).map(text => number(text))
}

// How many of the group each place says that it has, in the same order.
pub fn tallies(tab: BrowserTab) -> List<Int> {
  tab.texts(css(".station .tally")).map(text => number(text.cut(' ').0))
}

pub fn roundel(tab: BrowserTab, title: Str) -> List<Dot> {
  drawn(tab, "button[aria-label='{title}']")
}

// Phones both ways up, tablets and desktops, and short windows on each side of the layout's breaks.
pub const windows: List<(Int, Int)> = [
  (320, 640), (360, 740), (375, 667), (390, 800), (568, 320), (667, 375), (844, 390), (932, 430),
  (800, 1000), (1000, 700), (1280, 620), (1380, 860), (2560, 1300),
  (320, 300), (768, 300), (769, 300), (960, 300), (961, 300), (1380, 360),
]

// A touch screen gets larger words and buttons, so it lays the same window out differently.
pub type Pointer = finger | mouse

pub fn open_with(pointer: Pointer, width: Int, height: Int) -> BrowserTab {
  tab = open_blank_tab()
  if pointer == :finger { tab.add_touch_screen() }
  tab.resize(width, height)
  tab.visit("/")
  tab
}

pub fn expect_in_view(tab: BrowserTab, selector: Str, count: Int) {
  sliders = tab.bounding_box(css("[aria-label=Sliders]"))
  boxes = tab.bounding_boxes(css(selector))
  expect boxes.size == count
  for box in boxes {
    expect 0.0 <= box.y and box.y + box.height <= sliders.y
    expect 0.0 <= box.x and box.x + box.width <= sliders.width
  }
}

pub fn expect_whole_on_screen(tab: BrowserTab, selector: Str, width: Int, height: Int) {
  box = tab.bounding_box(css(selector))
  expect 0.0 <= box.x and box.x + box.width <= F64(width)
  expect 0.0 <= box.y and box.y + box.height <= F64(height)
}

pub fn slide_to_year(tab: BrowserTab, year: Int) { tab.type("Years", "{year * 52}") }

pub fn ring(tab: BrowserTab, within: Str) -> Point {
  target = css("{within} .ring")
  Point {
    x: number(tab.attribute(target, "cx") else ""),
    y: number(tab.attribute(target, "cy") else ""),
  }
}

pub fn touch(tab: BrowserTab, disc: Str, point: Point) {
  scale = tab.bounding_box(css(disc)).width / 2100.0
  tab.point_at(css(disc), F64(point.x + 1050) * scale, F64(point.y + 1050) * scale)
  tab.pointer_down()
  tab.pointer_up()
}

pub fn key_toward(from: Point, to: Point) -> Str {
  (across, down) = (to.x - from.x, to.y - from.y)
  if across.abs() > down.abs() or across == down {
    return if across > 0 { "right" } else { "left" }
  }

  if down > 0 { "down" } else { "up" }
}

// Follows the grain that was laid at `home`, by the arrow keys.
pub fn steer_to(tab: BrowserTab, home: Point) {
  tab.press_in(css("#laid"), "up")
  for _ in 0..300 {
    here = ring(tab, "#laid")
    if here == home { return }
    tab.press(key_toward(here, home))
  }

  panic("the arrows found no grain there")
}

pub const petal = Point { x: 713, y: -296 }
pub const pinch = "Pinch"
pub const handful = "Handful"

// Opens the page, and follows a pinch or a handful round the grain that was laid at `home`.
pub fn open_following(amount: Str, home: Point) -> BrowserTab {
  tab = open_tab("/")
  steer_to(tab, home)
  tab.click(amount)
  tab
}

// An <svg>'s place in the window, its viewBox and its paths, for the scripts in test/. If it has
// several sets of dots, `part` selects one of them.
pub fn describe(tab: BrowserTab, svg: Str, part: Str = "") -> Text {
  box = tab.bounding_box(css(svg))
  view_box = tab.attribute(css(svg), "viewBox") else panic("that isn't a drawing")
  paths = paths_in(tab, "{svg} {part}".trim())
  "{box.x} {box.y} {box.width},{view_box},{paths.join(",")}"
}
