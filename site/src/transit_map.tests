import test_tabs { BrowserTab, css, open_tab }
import ./helpers/controls { handful, open_following, slide }
import ./helpers/drawings { drawn, in_order, painted, roundel }
import ./helpers/readouts { counts, number, settings, titles }
import ./pattern { Color }

with test_tabs

test "the sand starts at the steps, and the rains decide where it ends" {
  tab = open_tab("/")
  slide(tab, year: 0)
  expect counts(tab) == [12_800, 0, 0, 0, 0, 0, 0, 0, 0, 0]
  slide(tab, year: 60)
  expect counts(tab) == [1144, 1672, 1232, 1584, 1320, 880, 1144, 1232, 2592, 0]
  slide(tab, rain: 8)
  expect counts(tab) == [988, 1444, 1064, 1368, 1140, 760, 988, 1064, 3984, 0]
  expect settings(tab) == ["Brief, 3 min", "Monsoon", "60 years"]
}

test "the roundels hold what their counts say, and add up to the original" {
  tab = open_tab("/")
  slide(tab, minutes: each(2, 60), year: 7)
  all = titles(tab).map(title => roundel(tab, title))
  expect all.map(picture => picture.size) == counts(tab)
  expect in_order(all.flat_map(picture => picture)) == drawn(tab, "#laid")
}

test "the grains on the line are the travelers, color for color" {
  set_time_limit(120s)
  tab = open_tab("/")
  afloat = drawn(tab, "#afloat").map(dot => Int(dot.color))
  expect afloat.size > 1000
  expect afloat.sorted() == roundel(tab, "Travelers").map(dot => Int(dot.color)).sorted()
}

fn stroke_width(tab: BrowserTab, selector: Str) -> F64 {
  F64(number(tab.attribute(css(selector), "stroke-width") else ""))
}

fn traveler_width(tab: BrowserTab, sheet: Str = "#afloat") -> F64 {
  width = stroke_width(tab, "{sheet} > g:first-of-type")
  expect tab.count(css("{sheet} > g:not([stroke-width='{width.to_fixed(0)}'])")) == 0
  width
}

// Each color's share of the sand that shows on the river, over its share of the grains that are
// there. That's 1 for a color that's hidden no more and no less than the others.
fn prominence(tab: BrowserTab, sheet: Str = "#afloat") -> Map<Color, F64> {
  afloat = painted(tab, sheet)
  reach = traveler_width(tab, sheet: sheet) / 2.0

  // This paints the dots onto points that are 4 apart.
  var on_top = Map<Point, Color>()
  steps = (reach / 4.0).ceil().to_int_clamped()
  for dot in afloat {
    for across in -steps..=steps {
      for down in -steps..=steps {
        point = Point { x: (dot.at.x / 4 + across) * 4, y: (dot.at.y / 4 + down) * 4 }
        if point.distance_to(dot.at) < reach { on_top[point] = dot.color }
      }
    }
  }

  Map.of(Color.all, color => {
    seen = F64(on_top.count((_, top) => top == color)) / F64(on_top.size)
    (color, seen * F64(afloat.size) / F64(afloat.count(dot => dot.color == color)))
  })
}

test "a crowded river doesn't turn white" {
  set_time_limit(120s)
  tab = open_tab("/")
  slide(tab, rain: 0, year: 10)
  expect prominence(tab).get(:chalk) is some(chalk) and chalk < 1.2
}

test "nor does a handful from the rim that sets out together" {
  set_time_limit(120s)
  tab = open_following(handful, Point { x: 896, y: -252 })
  slide(tab, year: 5)
  expect drawn(tab, "#members-afloat").size > 200
  expect prominence(tab, sheet: "#members-afloat").get(:chalk) is some(chalk) and chalk < 1.2
}

test "in any rains, each color shows on the river about as much as it's there" {
  set_time_limit(300s)
  tab = open_tab("/")
  slide(tab, minutes: each(3, 60))
  var shares = Map<Color, List<F64>>()
  for rain in 0..=river.heaviest_rain {
    slide(tab, rain: rain)
    for year in [4, 8, 14] {
      slide(tab, year: year)
      afloat = roundel(tab, "Travelers")
      for color, share in prominence(tab) {
        // The fewer grains a color has, the more it's down to chance how many lie on top.
        grains = F64(afloat.count(dot => dot.color == color))
        expect (share - 1.0).abs() < 6.0 / grains.sqrt()
        shares.get_or_insert(color, []).push(share)
      }
    }
  }

  // Chance evens out over the scenes, and a bias doesn't.
  for _, all in shares { expect 0.9 < all.sum() / F64(all.size) < 1.1 }
}

// The middle of the river, as the page has drawn it.
fn midstream(tab: BrowserTab) -> List<(F64, F64)> {
  points = tab.attribute(css(".water"), "points") else panic("there's no river")
  points.words().list().filter_map(pair => {
    (x, y) = pair.cut(',')
    (try x.to_float(), try (try y).to_float())
  })
}

fn distance_from(line: [(F64, F64)], point: Point) -> F64 {
  var nearest = F64.infinity()
  for at in 1..line.size {
    (x, y) = (F64(point.x) - line[at].0, F64(point.y) - line[at].1)
    (across, down) = (line[at - 1].0 - line[at].0, line[at - 1].1 - line[at].1)
    along = ((x * across + y * down) / (across * across + down * down)).clamp(0.0, 1.0)
    nearest = min(nearest, (x - along * across).hypot(y - along * down))
  }

  nearest
}

test "in any rains, the travelers spread out to the banks that are drawn, and stay between them" {
  set_time_limit(300s)
  tab = open_tab("/")
  for rain in 0..=river.heaviest_rain {
    slide(tab, rain: rain)
    line = midstream(tab)
    furthest = drawn(tab, "#afloat").map(dot => distance_from(line, dot.at)).max()
      else panic("nothing is afloat")
    room = (stroke_width(tab, ".water") - traveler_width(tab)) / 2.0
    expect room - 12.0 < furthest < room
    expect stroke_width(tab, ".banks") > stroke_width(tab, ".water")
    expect tab.attribute(css(".banks"), "points") == tab.attribute(css(".water"), "points")
  }
}

test "the travelers and the ring are drawn on sheets that line up with the river's" {
  set_time_limit(120s)
  tab = open_tab("/")
  tab.click(handful)
  for sheet in ["#map > svg:has(.water)", "#afloat", "#members-afloat", "#followed"] {
    expect tab.bounding_box(css(sheet)) == tab.bounding_box(css("#map"))
    expect tab.attribute(css(sheet), "viewBox") == "0 0 3200 3050"
  }
}

test "after two years no traveler has got as far as the footbridge" {
  set_time_limit(120s)
  tab = open_tab("/")
  slide(tab, year: 2)
  afloat = drawn(tab, "#afloat")
  expect afloat.any(dot => dot.at.x > 700)
  expect afloat.all(dot => 360 < dot.at.x < 1340 and 230 < dot.at.y < 570)
}

test "sliding back in time finds every grain where it was" {
  set_time_limit(120s)
  tab = open_tab("/")
  slide(tab, year: 12)
  before = (drawn(tab, "#afloat"), roundel(tab, "Water Mill"), counts(tab))

  slide(tab, year: 40)
  expect drawn(tab, "#afloat") != before.0
  for rain in [8, 4] { slide(tab, rain: rain) }
  for minutes in [50, 3] { slide(tab, minutes: minutes) }
  slide(tab, year: 12)
  expect (drawn(tab, "#afloat"), roundel(tab, "Water Mill"), counts(tab)) == before
}

test "each stop's roundel sits on its place on the line" {
  set_time_limit(120s)
  tab = open_tab("/")
  map = tab.bounding_box(css("#map"))
  scale = 3200.0 / map.width
  for at, box in tab.bounding_boxes(css(".roundel"))[..9] {
    (x, y) = (box.x + box.width / 2.0 - map.x, box.y + box.height / 2.0 - map.y)
    center = geometry.rounded(x * scale, y * scale)
    expect center.distance_to(route.station(river.Stop.all[at])) < 10.0
  }
}
