import random
import test_tabs { BrowserTab, css, open_tab, wait }
import ./reading {
  Dot, counts, drawn, handful, key_toward, open_following, petal, pinch, ring, roundel,
  slide_to_year, tallies, touch,
}

with test_tabs

test "a touched grain is ringed at its home, where it was swept, and along its way" {
  set_time_limit(120s)
  tab = open_tab("/")
  tab.resize(1380, 860)
  aim = drawn(tab, "#picture")[600].at
  touch(tab, "#picture", aim)
  home = ring(tab, "#viewer")
  expect home.distance_to(aim) < 20.0 and ring(tab, "#laid") == home

  color = drawn(tab, "#laid").first_where(dot => dot.at == home)?.color else panic("no such grain")
  expect drawn(tab, "#scoop").has(Dot { at: ring(tab, "#scoop"), color })
  expect tab.has_text(css(".story"), "This {color.name} grain reached the Footbridge")
  expect ring(tab, "button[aria-label='Footbridge']") == home and tab.count(css("#map .ring")) == 1

  for year in 1..24 {
    slide_to_year(tab, year)
    if not tab.has_text(css(".story"), "is waiting") { break }
  }

  expect drawn(tab, "#afloat").has(Dot { at: ring(tab, "#followed"), color })
}

test "in any rains, a traveler's ring is round its dot on the river" {
  set_time_limit(120s)
  tab = open_tab("/")
  tab.click("Travelers")
  for rain in 0..=8 {
    tab.type("Rains", "{rain}")
    tab.click("Follow a grain")
    home = ring(tab, "#viewer")
    color =
      drawn(tab, "#picture").first_where(dot => dot.at == home)?.color else panic("no such grain")
    expect drawn(tab, "#afloat").has(Dot { at: ring(tab, "#followed"), color })
    tab.click("Let it go")
  }
}

test "a touch on bare slate follows nothing, but the laid mandala always has a grain" {
  set_time_limit(120s)
  tab = open_tab("/")
  tab.resize(1380, 860)
  bare = Point { x: -500, y: 500 }
  touch(tab, "#picture", bare)
  expect tab.count(css(".ring")) == 0
  touch(tab, "#laid", bare)
  expect ring(tab, "#laid").distance_to(bare) < 25.0 and tab.count(css("#viewer .ring")) == 0
}

test "the same grain is followed through any sweep, until it's let go" {
  tab = open_tab("/")
  slide_to_year(tab, 60)
  tab.click("Follow a grain")
  home = ring(tab, "#laid")
  for minutes in ["0", "30", "60"] {
    tab.type("Sweeping", minutes)
    [stop] = tab.texts(css(".station:has(.ring) .name")) else panic("it should be at one stop")
    expect ring(tab, "#laid") == home and roundel(tab, stop).any(dot => dot.at == home)
    expect tab.has_text(css(".story"), stop)
  }

  tab.click("Let it go")
  expect tab.count(css(".ring")) == 0
}

test "a followed grain's story keeps to the year in which it really settles" {
  tab = open_tab("/")
  tab.type("Rains", each("0", "8"))
  slide_to_year(tab, 60)
  tab.click("Gorge Pool")
  tab.click("Follow a grain")
  story = tab.texts(css(".story p"))[0]
  [year] =
    story.words().list().filter_map(word => word.to_int()) else panic("it should give a year")

  tab.type("Years", "{year * 52 - 13}")
  expect tab.texts(css(".station:has(.ring) .name")) == ["Travelers"]
  expect tab.has_text(css(".story"), "It will reach the Gorge Pool {year} years after")
  slide_to_year(tab, year + 1)
  expect tab.texts(css(".station:has(.ring) .name")) == ["Gorge Pool"]
}

test "the button picks a grain from the large picture, or from anywhere if that's empty" {
  tab = open_tab("/")
  tab.click("Little Sandbar")
  tab.click("Follow a grain")
  expect tab.has_text(css(".story"), "reached the Little Sandbar")

  tab.click("Let it go")
  slide_to_year(tab, 0)
  tab.click("Follow a grain")
  expect tab.texts(css(".station:has(.ring) .name")) == ["Pouring Steps"]
}

test "the arrow keys move from the followed grain to its neighbor" {
  tab = open_tab("/")
  tab.click("Travelers")
  tab.press_in("Follow a grain", "enter")
  start = ring(tab, "#viewer")
  tab.press("tab")
  tab.press(if start.x < 0 { "right" } else { "left" })
  expect 0.0 < ring(tab, "#viewer").distance_to(start) < 100.0
}

test "an arrow keeps the grain where there's none to go to, and leaves shortcuts alone" {
  tab = open_tab("/")
  tab.press_in(css("#laid"), "up")
  start = ring(tab, "#laid")
  expect start.distance_to(origin) < 20.0
  tab.press("ctrl+right")
  expect ring(tab, "#laid") == start

  slide_to_year(tab, 0)
  tab.press_in(css("#picture"), "left")
  expect ring(tab, "#laid") == start
}

test "a grain that can be touched can be reached with the arrow keys too" {
  set_time_limit(300s)
  (disc, minutes) = each(("#laid", 3), ("#picture", 3), ("#picture", 20), ("#picture", 60))
  tab = open_tab("/")
  tab.type("Sweeping", "{minutes}")
  dots = drawn(tab, disc)
  tab.press_in(css(disc), "up")

  var chance = random.new(minutes)
  for _ in 0..4 {
    aim = dots[chance.below(dots.size)]
    for _ in 0..300 {
      here = ring(tab, disc)
      if here == aim.at { break }
      tab.press(key_toward(here, aim.at))
    }

    expect ring(tab, disc) == aim.at and tab.has_text(css(".story"), "This {aim.color.name} grain")
  }
}

fn chosen_amount(tab: BrowserTab) -> List<Text> { tab.texts(css(".story [aria-pressed=true]")) }

test "each place says how many of the group it has, whatever the sliders do" {
  set_time_limit(120s)
  tab = open_following(pinch, petal)
  expect tallies(tab) == [0, 37, 39, 0, 0, 0, 0, 0, 0, 24]
  slide_to_year(tab, 0)
  expect tallies(tab) == [100, 0, 0, 0, 0, 0, 0, 0, 0, 0]
  slide_to_year(tab, 60)
  expect tallies(tab) == [0, 48, 52, 0, 0, 0, 0, 0, 0, 0]
  tab.type("Sweeping", "55")
  expect tallies(tab) == [8, 11, 15, 14, 7, 6, 6, 14, 19, 0]
  tab.click(handful)
  tab.type("Rains", "8")
  expect tallies(tab) == [29, 48, 30, 47, 39, 21, 29, 30, 127, 0]

  for at, title in tab.texts(css(".station .name")) {
    description = tab.attribute(title, "aria-describedby") else panic("it isn't read out")
    expect tab.texts(css("#{description}")) == ["{tallies(tab)[at]} of the handful"]
  }
}

test "a pinch that's touched at a stop comes from the whole mandala, and a stack gathers it" {
  set_time_limit(120s)
  tab = open_tab("/")
  tab.resize(1380, 860)
  tab.type("Sweeping", "55")
  totals = counts(tab)
  tab.click(pinch)
  tab.click("Rice Terrace")
  touch(tab, "#picture", petal)
  expect ring(tab, "#viewer") == petal
  expect tallies(tab) == [8, 9, 10, 10, 5, 3, 2, 4, 2, 47] and counts(tab) == totals

  tab.click("Little Sandbar")
  expect tab.texts(css("hgroup p")) == ["605 of 12,800 grains", "3 of the pinch"]
  expect tab.has_text(css(".caption"), "The whole mandala, faintly.")

  tab.click("Lay all pictures together")
  wait(200ms)
  for so_far in [8, 17, 27, 37, 42, 45, 47, 51, 53, 100] {
    expect tab.texts(css("#viewer .tally")) == ["{so_far} of the pinch"]
    wait(450ms)
  }
}

test "choosing a group picks a grain, and letting go keeps the size until a reload" {
  tab = open_tab("/")
  expect chosen_amount(tab) == ["One grain"]
  tab.press_in("Travelers", "tab")
  tab.press("enter")
  expect tab.is_focused("One grain") and tab.count(css(".ring")) == 0

  for key in ["tab", "tab", "enter"] { tab.press(key) }
  expect tab.texts(css(".station:has(.ring) .name")) == ["Footbridge"] and tallies(tab).sum() == 400

  tab.click("Let it go")
  expect tab.count(css(".ring, .tally, [aria-describedby]")) == 0
    and chosen_amount(tab) == [handful]
  tab.click(each("Follow a handful", handful))
  expect tallies(tab).sum() == 400

  tab.reload()
  expect tab.count(css(".ring")) == 0 and chosen_amount(tab) == ["One grain"]
}

test "another size keeps the followed grain, and the button names the size" {
  tab = open_tab("/")
  tab.click(handful)
  home = ring(tab, "#laid")
  tab.click("One grain")
  expect ring(tab, "#laid") == home and tab.count(css(".tally")) == 0
  tab.click(pinch)
  expect ring(tab, "#laid") == home and tallies(tab).sum() == 100
  tab.click("Let it go")
  expect tab.is_visible("Follow a pinch")
}

test "bare slate lets a group go, and a touched grain brings one of the same size" {
  set_time_limit(120s)
  tab = open_tab("/")
  tab.resize(1380, 860)
  tab.click(handful)
  touch(tab, "#picture", Point { x: -500, y: 500 })
  expect tab.count(css(".ring, .tally")) == 0
  touch(tab, "#laid", Point { x: -500, y: 500 })
  expect tallies(tab).sum() == 400
}
