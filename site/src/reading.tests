// Helpers that read drawings back from the page.
import test_tabs { BrowserTab, css }
import ./geometry { Point }
import ./pattern { Color }

pub data Dot { at: Point, color: Color }

// The dots that are drawn inside the element that `selector` finds, from top to bottom.
pub fn drawn(tab: BrowserTab, selector: Str) -> List<Dot> {
  var found = List<Dot>()
  for color in Color.all {
    path = tab.attribute(css("{selector} path.{color.name}"), "d") else panic("there's no path")
    for piece in path.replace("M", "").split_text("h0") {
      (x, some(y)) = piece.cut(' ') else continue
      found.push(Dot { at: Point { x: number(x), y: number(y) }, color })
    }
  }

  in_order(found)
}

pub fn in_order(dots: [Dot]) -> List<Dot> {
  dots.sorted_by(dot => (dot.at.y, dot.at.x, Int(dot.color)))
}

pub fn number(text: Str) -> Int {
  text.replace(",", "").to_int() else panic("that isn't a number")
}

// The counts on the map, from the Pouring Steps down to the Sea, and then the travelers'.
pub fn counts(tab: BrowserTab) -> List<Int> {
  tab.texts(css(".station .count")).map(text => number(text))
}

pub fn roundel(tab: BrowserTab, title: Str) -> List<Dot> {
  drawn(tab, "button[aria-label='{title}']")
}

pub fn slide_to_year(tab: BrowserTab, year: Int) { tab.type("Years", "{year * 52}") }
