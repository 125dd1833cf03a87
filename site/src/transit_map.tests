import test_tabs { css, open_tab }
import ./reading { counts, drawn, in_order, roundel, slide_to_year }

with test_tabs

test "the sand starts at the steps, and the rains decide where it ends" {
  tab = open_tab("/")
  slide_to_year(tab, 0)
  expect counts(tab) == [12_800, 0, 0, 0, 0, 0, 0, 0, 0, 0]
  slide_to_year(tab, 60)
  expect counts(tab) == [1144, 1672, 1232, 1584, 1320, 880, 1144, 1232, 2592, 0]
  tab.type("Rains", "8")
  expect counts(tab) == [988, 1444, 1064, 1368, 1140, 760, 988, 1064, 3984, 0]
  expect tab.texts(css(".setting")) == ["Brief, 3 min", "Monsoon", "60 years"]
}

test "the roundels hold what their counts say, and add up to the original" {
  tab = open_tab("/")
  tab.type("Sweeping", each("2", "60"))
  slide_to_year(tab, 7)
  all = tab.texts(css(".station .name")).map(title => roundel(tab, title))
  expect all.map(picture => picture.size) == counts(tab)
  expect in_order(all.flat_map(picture => picture)) == drawn(tab, "#laid")
}

test "the grains on the line are the travelers, color for color" {
  tab = open_tab("/")
  afloat = drawn(tab, "#afloat").map(dot => Int(dot.color))
  expect afloat.size > 1000
  expect afloat.sorted() == roundel(tab, "Travelers").map(dot => Int(dot.color)).sorted()
}

test "after two years no traveler has got as far as the footbridge" {
  tab = open_tab("/")
  slide_to_year(tab, 2)
  afloat = drawn(tab, "#afloat")
  expect afloat.any(dot => dot.at.x > 700)
  expect afloat.all(dot => 360 < dot.at.x < 1340 and 230 < dot.at.y < 570)
}

test "sliding back in time finds every grain where it was" {
  tab = open_tab("/")
  slide_to_year(tab, 12)
  before = (drawn(tab, "#afloat"), roundel(tab, "Water Mill"), counts(tab))

  slide_to_year(tab, 40)
  expect drawn(tab, "#afloat") != before.0
  for (slider, away, back) in [("Rains", "8", "4"), ("Sweeping", "50", "3")] {
    tab.type(slider, away)
    tab.type(slider, back)
  }

  slide_to_year(tab, 12)
  expect (drawn(tab, "#afloat"), roundel(tab, "Water Mill"), counts(tab)) == before
}

test "each stop's roundel sits on its place on the line" {
  tab = open_tab("/")
  map = tab.bounding_box(css("#map"))
  scale = 3200.0 / map.width
  for at, box in tab.bounding_boxes(css(".roundel"))[..9] {
    (x, y) = (box.x + box.width / 2.0 - map.x, box.y + box.height / 2.0 - map.y)
    center = geometry.rounded(x * scale, y * scale)
    expect center.distance_to(route.station(river.Stop.all[at])) < 10.0
  }
}
