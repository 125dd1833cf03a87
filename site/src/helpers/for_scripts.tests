// What the scripts in test/ ask of the page, through `stet eval`.
import test_tabs { BrowserTab, css }
import ./drawings { paths_in }

// An <svg>'s place in the window, its viewBox and its paths. If it has several sets of dots,
// `part` selects one of them.
pub fn describe(tab: BrowserTab, svg: Str, part: Str = "") -> Text {
  box = tab.bounding_box(css(svg))
  view_box = tab.attribute(css(svg), "viewBox") else panic("that isn't a drawing")
  paths = paths_in(tab, "{svg} {part}".trim())
  "{box.x} {box.y} {box.width},{view_box},{paths.join(",")}"
}
