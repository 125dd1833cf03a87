// Reads the page's drawings back, dot by dot.
import test_tabs { BrowserTab, css }
import ../geometry { Point }
import ../pattern { Color }
import ./readouts { number }

pub data Dot { at: Point, color: Color }

// The dots that are drawn inside the element that `selector` finds, from top to bottom.
pub fn drawn(tab: BrowserTab, selector: Str) -> List<Dot> {
  var found = List<Dot>()
  for at, path in paths_in(tab, selector) { found.append(dots_in(path, Color.all[at])) }
  in_order(found)
}

// The dots in an <svg>'s groups, in the order that the browser paints them.
pub fn painted(tab: BrowserTab, svg: Str) -> List<Dot> {
  var found = List<Dot>()
  for group in 1..=tab.count(css("{svg} > g")) {
    paths = "{svg} > g:nth-of-type({group}) > path"
    for at in 1..=tab.count(css(paths)) {
      path = css("{paths}:nth-of-type({at})")
      classes = tab.attribute(path, "class") else ""
      color = Color.all.first_where(one => classes.contains(one.name)) else panic("that isn't sand")
      found.append(dots_in(tab.attribute(path, "d") else "", color))
    }
  }

  found
}

// The dots that stand out inside the element that `selector` finds. Each must have a rim.
pub fn bright(tab: BrowserTab, selector: Str) -> List<Dot> {
  found = drawn(tab, "{selector} .bright > g:first-of-type")
  expect drawn(tab, "{selector} .bright > g:last-of-type") == found
  expect rims(tab, selector) == found.map(dot => dot.at)
  found
}

pub fn rims(tab: BrowserTab, selector: Str) -> List<Point> {
  path = tab.attribute(css("{selector} .rims"), "d") else panic("there are no rims")
  in_order(dots_in(path, :chalk)).map(dot => dot.at)
}

fn dots_in(path: Str, color: Color) -> List<Dot> {
  var found = List<Dot>()
  for piece in path.replace("M", "").split_text("h0") {
    (x, some(y)) = piece.cut(' ') else continue
    found.push(Dot { at: Point { x: number(x), y: number(y) }, color })
  }

  found
}

// Each color's path. If the drawing is in layers, theirs are joined.
pub fn paths_in(tab: BrowserTab, selector: Str) -> List<Text> {
  groups = tab.count(css("{selector} > g[stroke-width]"))
  var layers = List.filled_by(groups, at => "{selector} > g:nth-of-type({at + 1})")
  if groups <= 1 { layers = [selector] }
  Color.all.map(color => layers.map(layer => path_of(tab, layer, color)).join(""))
}

fn path_of(tab: BrowserTab, selector: Str, color: Color) -> Text {
  tab.attribute(css("{selector} path.{color.name}"), "d") else panic("there's no path")
}

pub fn in_order(dots: [Dot]) -> List<Dot> {
  dots.sorted_by(dot => (dot.at.y, dot.at.x, Int(dot.color)))
}

pub fn roundel(tab: BrowserTab, title: Str) -> List<Dot> {
  drawn(tab, "button[aria-label='{title}']")
}

pub fn ring(tab: BrowserTab, within: Str) -> Point {
  target = css("{within} .ring")
  Point {
    x: number(tab.attribute(target, "cx") else ""),
    y: number(tab.attribute(target, "cy") else ""),
  }
}
