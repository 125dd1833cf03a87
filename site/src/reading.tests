// Helpers that read drawings back from the page.
import test_tabs { BrowserTab, css }
import ./geometry { Point }
import ./pattern { Color }

pub data Dot { at: Point, color: Color }

// The dots that are drawn inside the element that `selector` finds, from top to bottom.
pub fn drawn(tab: BrowserTab, selector: Str) -> List<Dot> {
  var found = List<Dot>()
  for at, path in paths_in(tab, selector) { found.append(dots_in(path, Color.all[at])) }
  in_order(found)
}

// The dots in an <svg>'s groups, in the order that the browser paints them.
pub fn painted(tab: BrowserTab, svg: Str) -> List<Dot> {
  var found = List<Dot>()
  for group in 1..=tab.count(css("{svg} > g")) {
    paths = "{svg} > g:nth-of-type({group}) > path"
    for at in 1..=tab.count(css(paths)) {
      path = css("{paths}:nth-of-type({at})")
      classes = tab.attribute(path, "class") else ""
      color = Color.all.first_where(one => classes.contains(one.name)) else panic("that isn't sand")
      found.append(dots_in(tab.attribute(path, "d") else "", color))
    }
  }

  found
}

fn dots_in(path: Str, color: Color) -> List<Dot> {
  var found = List<Dot>()
  for piece in path.replace("M", "").split_text("h0") {
    (x, some(y)) = piece.cut(' ') else continue
    found.push(Dot { at: Point { x: number(x), y: number(y) }, color })
  }

  found
}

// Each color's path. If the drawing is in layers, theirs are joined.
fn paths_in(tab: BrowserTab, selector: Str) -> List<Text> {
  groups = tab.count(css("{selector} > g[stroke-width]"))
  var layers = List.filled_by(groups, at => "{selector} > g:nth-of-type({at + 1})")
  if groups <= 1 { layers = [selector] }
  Color.all.map(color => layers.map(layer => path_of(tab, layer, color)).join(""))
}

fn path_of(tab: BrowserTab, selector: Str, color: Color) -> Text {
  tab.attribute(css("{selector} path.{color.name}"), "d") else panic("there's no path")
}

pub fn in_order(dots: [Dot]) -> List<Dot> {
  dots.sorted_by(dot => (dot.at.y, dot.at.x, Int(dot.color)))
}

pub fn number(text: Str) -> Int {
  text.replace(",", "").to_int() else panic("that isn't a number")
}

// The counts on the map, from the Pouring Steps down to the Sea, and then the travelers'.
pub fn counts(tab: BrowserTab) -> List<Int> {
  tab.texts(css(".station .count")).map(text => number(text))
}

pub fn roundel(tab: BrowserTab, title: Str) -> List<Dot> {
  drawn(tab, "button[aria-label='{title}']")
}

pub fn slide_to_year(tab: BrowserTab, year: Int) { tab.type("Years", "{year * 52}") }

// An <svg>'s place in the window, its viewBox and its paths, for test/seen.py.
pub fn describe(tab: BrowserTab, svg: Str) -> Text {
  box = tab.bounding_box(css(svg))
  view_box = tab.attribute(css(svg), "viewBox") else panic("that isn't a drawing")
  paths = paths_in(tab, svg)
  "{box.x} {box.y} {box.width},{view_box},{paths.join(",")}"
}
