// Helpers that read drawings back from the page.
import test_tabs { BrowserTab, css }
import ./geometry { Point }
import ./pattern { Color }

pub data Dot { at: Point, color: Color }

// The dots that are drawn inside the element that `selector` finds, from top to bottom.
pub fn drawn(tab: BrowserTab, selector: Str) -> List<Dot> {
  var found = List<Dot>()
  for color in Color.all {
    for piece in path_of(tab, selector, color).replace("M", "").split_text("h0") {
      (x, some(y)) = piece.cut(' ') else continue
      found.push(Dot { at: Point { x: number(x), y: number(y) }, color })
    }
  }

  in_order(found)
}

fn path_of(tab: BrowserTab, selector: Str, color: Color) -> Text {
  tab.attribute(css("{selector} path.{color.name}"), "d") else panic("there's no path")
}

pub fn in_order(dots: [Dot]) -> List<Dot> {
  dots.sorted_by(dot => (dot.at.y, dot.at.x, Int(dot.color)))
}

pub fn number(text: Str) -> Int {
  text.replace(",", "").to_int() else panic("that isn't a number")
}

// The counts on the map, from the Pouring Steps down to the Sea, and then the travelers'.
pub fn counts(tab: BrowserTab) -> List<Int> {
  tab.texts(css(".station .count")).map(text => number(text))
}

pub fn roundel(tab: BrowserTab, title: Str) -> List<Dot> {
  drawn(tab, "button[aria-label='{title}']")
}

pub fn slide_to_year(tab: BrowserTab, year: Int) { tab.type("Years", "{year * 52}") }

// An <svg>'s place in the window, its viewBox and its paths, for test/seen.py.
pub fn describe(tab: BrowserTab, svg: Str) -> Text {
  box = tab.bounding_box(css(svg))
  view_box = tab.attribute(css(svg), "viewBox") else panic("that isn't a drawing")
  paths = Color.all.map(color => path_of(tab, svg, color))
  "{box.x} {box.y} {box.width},{view_box},{paths.join(",")}"
}
