import random
import test_tabs { BrowserTab, css, open_tab, wait }
import ./geometry { Point, origin }
import ./helpers/controls { handful, key_toward, open_following, pinch, slide, touch }
import ./helpers/drawings { Dot, bright, drawn, in_order, rims, ring, roundel }
import ./helpers/grains { passing_grain, petal }
import ./helpers/layout { open_with }
import ./helpers/readouts { badge, badges, counts, number, ringed, says, titles, told }
import ./helpers/stacks { at_each_turn }
import ./sweep

with test_tabs

test "a touched grain is ringed at its home, where it was swept, and along its way" {
  set_time_limit(120s)
  tab = open_with(:mouse, 1380, 860)
  aim = drawn(tab, "#picture")[600].at
  touch(tab, "#picture", aim)
  home = ring(tab, "#viewer")
  expect home.distance_to(aim) < 20.0 and ring(tab, "#laid") == home

  color = drawn(tab, "#laid").first_where(dot => dot.at == home)?.color else panic("no such grain")
  expect drawn(tab, "#scoop").has(Dot { at: ring(tab, "#scoop"), color })
  expect told(tab).contains("This {color.name} grain reached the Footbridge")
  expect ring(tab, "button[aria-label='Footbridge']") == home and tab.count(css("#map .ring")) == 1

  for year in 1..24 {
    slide(tab, year: year)
    if not told(tab).contains("is waiting") { break }
  }

  expect drawn(tab, "#afloat").has(Dot { at: ring(tab, "#followed"), color })
}

test "in any rains, a traveler's ring is round its dot on the river" {
  set_time_limit(120s)
  tab = open_tab("/")
  tab.click("Travelers")
  for rain in 0..=8 {
    slide(tab, rain: rain)
    tab.click("Follow a grain")
    home = ring(tab, "#viewer")
    color =
      drawn(tab, "#picture").first_where(dot => dot.at == home)?.color else panic("no such grain")
    expect drawn(tab, "#afloat").has(Dot { at: ring(tab, "#followed"), color })
    tab.click("Let it go")
  }
}

test "a touch on bare slate follows nothing, but the laid mandala always has a grain" {
  set_time_limit(120s)
  tab = open_with(:mouse, 1380, 860)
  bare = Point { x: -500, y: 500 }
  touch(tab, "#picture", bare)
  expect tab.count(css(".ring")) == 0
  touch(tab, "#laid", bare)
  expect ring(tab, "#laid").distance_to(bare) < 25.0 and tab.count(css("#viewer .ring")) == 0
}

test "the same grain is followed through any sweep, until it's let go" {
  tab = open_tab("/")
  slide(tab, year: 60)
  tab.click("Follow a grain")
  home = ring(tab, "#laid")
  for minutes in [0, 30, 60] {
    slide(tab, minutes: minutes)
    [stop] = ringed(tab) else panic("it should be at one stop")
    expect ring(tab, "#laid") == home and roundel(tab, stop).any(dot => dot.at == home)
    expect told(tab).contains(stop)
  }

  tab.click("Let it go")
  expect tab.count(css(".ring")) == 0
}

test "a followed grain's story keeps to the year in which it really settles" {
  tab = open_tab("/")
  slide(tab, rain: each(0, 8), year: 60)
  tab.click("Gorge Pool")
  tab.click("Follow a grain")
  story = told(tab)
  [year] =
    story.words().list().filter_map(word => word.to_int()) else panic("it should give a year")

  slide(tab, week: year * 52 - 13)
  expect ringed(tab) == ["Travelers"]
  expect told(tab).contains("It will reach the Gorge Pool {year} years after")
  slide(tab, year: year + 1)
  expect ringed(tab) == ["Gorge Pool"]
}

test "the button picks a grain from the large picture, or from anywhere if that's empty" {
  tab = open_tab("/")
  tab.click("Little Sandbar")
  tab.click("Follow a grain")
  expect told(tab).contains("reached the Little Sandbar")

  tab.click("Let it go")
  slide(tab, year: 0)
  tab.click("Follow a grain")
  expect ringed(tab) == ["Pouring Steps"]
}

test "the arrow keys move from the followed grain to its neighbor" {
  tab = open_tab("/")
  tab.click("Travelers")
  tab.press_in("Follow a grain", "enter")
  start = ring(tab, "#viewer")
  tab.press("tab")
  tab.press(if start.x < 0 { "right" } else { "left" })
  expect 0.0 < ring(tab, "#viewer").distance_to(start) < 100.0
}

test "an arrow keeps the grain where there's none to go to, and leaves shortcuts alone" {
  tab = open_tab("/")
  tab.press_in(css("#laid"), "up")
  start = ring(tab, "#laid")
  expect start.distance_to(origin) < 20.0
  tab.press("ctrl+right")
  expect ring(tab, "#laid") == start

  slide(tab, year: 0)
  tab.press_in(css("#picture"), "left")
  expect ring(tab, "#laid") == start
}

test "a grain that can be touched can be reached with the arrow keys too" {
  set_time_limit(300s)
  (disc, minutes) = each(("#laid", 3), ("#picture", 3), ("#picture", 20), ("#picture", 60))
  tab = open_tab("/")
  slide(tab, minutes: minutes)
  dots = drawn(tab, disc)
  tab.press_in(css(disc), "up")

  var chance = random.new(minutes)
  for _ in 0..4 {
    aim = dots[chance.below(dots.size)]
    for _ in 0..300 {
      here = ring(tab, disc)
      if here == aim.at { break }
      tab.press(key_toward(here, aim.at))
    }

    expect ring(tab, disc) == aim.at and told(tab).contains("This {aim.color.name} grain")
  }
}

fn chosen_amount(tab: BrowserTab) -> List<Text> { tab.texts(css(".story [aria-pressed=true]")) }

test "each place says how many of the group it has, whatever the sliders do" {
  set_time_limit(120s)
  tab = open_following(pinch, petal)
  expect badges(tab) == [0, 37, 39, 0, 0, 0, 0, 0, 0, 24]
  slide(tab, year: 0)
  expect badges(tab) == [100, 0, 0, 0, 0, 0, 0, 0, 0, 0]
  slide(tab, year: 60)
  expect badges(tab) == [0, 48, 52, 0, 0, 0, 0, 0, 0, 0]
  slide(tab, minutes: 55)
  expect badges(tab) == [8, 11, 15, 14, 7, 6, 6, 14, 19, 0]
  tab.click(handful)
  slide(tab, rain: 8)
  expect badges(tab) == [29, 48, 30, 47, 39, 21, 29, 30, 127, 0]

  for at, title in titles(tab) {
    description = tab.attribute(title, "aria-describedby") else panic("it isn't read out")
    expect tab.texts(css("#{description}")) == ["{badges(tab)[at]} of the handful"]
  }
}

test "a pinch that's touched at a stop comes from the whole mandala, and a stack gathers it" {
  set_time_limit(120s)
  tab = open_with(:mouse, 1380, 860)
  slide(tab, minutes: 55)
  totals = counts(tab)
  tab.click(pinch)
  tab.click("Rice Terrace")
  touch(tab, "#picture", petal)
  expect ring(tab, "#viewer") == petal
  expect badges(tab) == [8, 9, 10, 10, 5, 3, 2, 4, 2, 47] and counts(tab) == totals

  tab.click("Little Sandbar")
  expect tab.texts(css("hgroup :is(.share, .group-badge)"))
    == ["605 of 12,800 grains", "3 of the pinch"]
  expect says(tab, "The whole mandala, faintly.")

  tab.click("Lay all pictures together")
  expect at_each_turn(tab, () => badge(tab))
    == [8, 17, 27, 37, 42, 45, 47, 51, 53, 100].map(so_far => "{so_far} of the pinch")
}

test "choosing a group picks a grain, and letting go keeps the size until a reload" {
  tab = open_tab("/")
  expect chosen_amount(tab) == ["One grain"]
  tab.press_in("Travelers", "tab")
  tab.press("enter")
  expect tab.is_focused("One grain") and tab.count(css(".ring")) == 0

  for key in ["tab", "tab", "enter"] { tab.press(key) }
  expect ringed(tab) == ["Footbridge"] and badges(tab).sum() == 400

  tab.click("Let it go")
  expect tab.count(css(".ring, .group-badge, [aria-describedby]")) == 0
    and chosen_amount(tab) == [handful]
  tab.click(each("Follow a handful", handful))
  expect badges(tab).sum() == 400

  tab.reload()
  expect tab.count(css(".ring")) == 0 and chosen_amount(tab) == ["One grain"]
}

test "another size keeps the followed grain, and the button names the size" {
  tab = open_tab("/")
  tab.click(handful)
  home = ring(tab, "#laid")
  tab.click("One grain")
  expect ring(tab, "#laid") == home and tab.count(css(".group-badge")) == 0
  tab.click(pinch)
  expect ring(tab, "#laid") == home and badges(tab).sum() == 100
  tab.click("Let it go")
  expect tab.is_visible("Follow a pinch")
}

test "in a group, the followed grain's ring is finer, and it's wider in a small picture" {
  tab = open_tab("/")
  tab.click("Follow a grain")
  small = css(".station .ring")
  alone = number(tab.attribute(small, "r") else "")
  expect tab.count(css(".ring")) == 4 and tab.count(css(".ring.fine")) == 0

  tab.click(pinch)
  expect tab.count(css(".ring.fine")) == 4 and number(tab.attribute(small, "r") else "") > alone
}

test "bare slate lets a group go, and a touched grain brings one of the same size" {
  set_time_limit(120s)
  tab = open_with(:mouse, 1380, 860)
  tab.click(handful)
  touch(tab, "#picture", Point { x: -500, y: 500 })
  expect tab.count(css(".ring, .group-badge")) == 0
  touch(tab, "#laid", Point { x: -500, y: 500 })
  expect badges(tab).sum() == 400
}

// A second opinion, from the dots as they're drawn. Those come from top to bottom and then from
// left to right, and the sort keeps that order in a tie.
fn nearest(laid: [Dot], home: Point, size: Int) -> List<Dot> {
  in_order(laid.sorted_by(dot => dot.at.distance_to(home))[..size])
}

fn colors(found: [Dot]) -> List<Int> { found.map(dot => Int(dot.color)).sorted() }

test "the nearest grains stand out as laid, and only another grain changes them" {
  set_time_limit(120s)
  (label, size) = each((pinch, 100), (handful, 400))
  tab = open_following(label, petal)
  tab.set_frame_rate(4)
  laid = drawn(tab, "#laid .receding")
  for (slider, value) in [("Sweeping", "55"), ("Rains", "8"), ("Years", "0")] {
    tab.type(slider, value)
    expect bright(tab, "#laid") == nearest(laid, petal, size)
  }

  for button in ["Sea", "Play", "Lay all pictures together"] {
    tab.click(button)
    wait(5s)
    expect bright(tab, "#laid") == nearest(laid, petal, size)
  }

  expect bright(tab, "#picture") == bright(tab, "#laid")
  expect drawn(tab, "#picture .receding") == laid and laid.size == 12_800

  tab.press_in(css("#picture"), "left")
  moved = ring(tab, "#laid")
  expect moved != petal and bright(tab, "#laid") == nearest(laid, moved, size)
}

test "each picture keeps all its sand, and the members that it counts stand out in it" {
  set_time_limit(300s)
  (minutes, rain, year) = each((3, 4, 24), (20, 0, 9), (55, 8, 60))
  (tab, plain) = (open_tab("/"), open_tab("/"))
  tab.click(handful)
  for one in [tab, plain] { slide(one, minutes: minutes, rain: rain, year: year) }

  followed = Set.of(bright(tab, "#laid"))
  about_all = css(".count, .share, .caption")
  for at, title in titles(tab) {
    for one in [tab, plain] { one.click(title) }
    all = roundel(plain, title)
    own = all.filter(dot => followed.has(dot))
    for drawing in ["#picture", "button[aria-label='{title}']"] {
      expect drawn(tab, "{drawing} .receding") == all and bright(tab, drawing) == own
    }

    expect badges(tab)[at] == own.size
    expect badge(tab) == "{own.size} of the handful"
    expect tab.texts(about_all) == plain.texts(about_all)
    if not all.is_empty() { expect drawn(tab, ".glow") == drawn(plain, ".glow") }
  }

  afloat = drawn(plain, "#afloat")
  expect drawn(tab, "#afloat") == afloat
  travelers = drawn(tab, "#members-afloat")
  expect travelers.all(dot => afloat.has(dot))
  expect rims(tab, "#members-afloat") == travelers.map(dot => dot.at)
  expect colors(travelers) == colors(bright(tab, ".travelers"))
}

// test/seen_passing.py looks at the pixels of this scene.
test "members that are passing under a stop count as travelers, and aren't drawn over it" {
  set_time_limit(120s)
  tab = open_following(handful, passing_grain)
  slide(tab, year: 15)
  expect badges(tab) == [0, 0, 0, 0, 0, 0, 0, 0, 0, 400]
  for title in tab.texts(css(".station:not(.travelers) .name")) {
    expect bright(tab, "button[aria-label='{title}']").is_empty()
  }

  expect bright(tab, ".travelers").size == 400 and drawn(tab, "#members-afloat").size == 400
  expect tab.count(css(".station ~ svg path")) == 0 and tab.count(css(".station ~ svg .ring")) == 1
}

test "the swept board lights the group where the brushes left it, and its note says so" {
  tab = open_tab("/")
  tab.click(pinch)
  expect tab.has_text(css("figcaption p"), "The bright grains are the pinch that you follow.")

  homes = Set.of(bright(tab, "#laid").map(dot => dot.at))
  original = mandala.lay()
  strokes = sweep.plan(original)
  for minutes in [0, 12, 55] {
    slide(tab, minutes: minutes)
    var expected = List<Dot>()
    for at, swept in sweep.swept(original, strokes[..minutes]) {
      if homes.has(swept.home) {
        expected.push(Dot { at: original[at].home, color: swept.color })
      }
    }

    expect bright(tab, "#scoop") == in_order(expected) and tab.count(css("#scoop > g")) == 1
    expect expected.map(dot => dot.at).has(ring(tab, "#scoop"))
    expect drawn(tab, "#swept").size == 12_800
  }
}

test "sliding back in time finds the group where it was" {
  set_time_limit(120s)
  tab = open_following(pinch, petal)
  before = (drawn(tab, "#members-afloat"), bright(tab, "#picture"), tab.screen())
  expect before.0.size == 24
  slide(tab, year: 60)
  expect drawn(tab, "#members-afloat").is_empty()
  slide(tab, year: 24)
  expect (drawn(tab, "#members-afloat"), bright(tab, "#picture"), tab.screen()) == before
}

fn every_drawing(tab: BrowserTab) -> List<List<Dot>> {
  ["#laid", "#swept", "#scoop", "#afloat", "#picture", ".glow"].map(drawing => drawn(tab, drawing))
    + titles(tab).map(title => roundel(tab, title))
}

test "letting a group go leaves every drawing as it was on opening" {
  tab = open_tab("/")
  before = (every_drawing(tab), tab.texts(css("figcaption, .story p")))
  tab.click(handful)
  tab.click("Let it go")
  expect (every_drawing(tab), tab.texts(css("figcaption, .story p"))) == before
  expect tab.count(css(".bright, .receding")) == 0
}
