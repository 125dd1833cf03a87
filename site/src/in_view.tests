// The page fits its window, and whatever is touched or tabbed to is clear of the sliders.
import test_tabs { BoundingBox, BrowserTab, css }
import ./helpers/controls { handful, open_following, slide }
import ./helpers/grains { middle_grain }
import ./helpers/layout {
  Pointer, expect_in_view, expect_inside, expect_no_overlaps, open_with, sliders, whole_window,
  windows,
}
import ./helpers/readouts { badge, heading }
import ./helpers/scenes { go_to, longest_words }
import ./helpers/stacks { at_each_turn }

with test_tabs

test "on a phone, tabbing to the sea brings it out from behind the sliders" {
  set_time_limit(120s)
  tab = open_with(:mouse, 360, 700)
  tab.press_in("Mangroves", "tab")
  expect tab.is_focused("Sea")
  expect_in_view(tab, "button[aria-label=Sea]")
}

test "in any window, the page fits and a touched stop's picture is clear of the sliders" {
  set_time_limit(300s)
  tab = open_with(:mouse, 1280, 800)
  slide(tab, minutes: 44, rain: 7)
  for (width, height) in windows {
    tab.resize(width, height)
    expect not tab.overflows_horizontally(css("html"))
    expect tab.bounding_box("Pouring Steps").x >= tab.bounding_box(css("#map")).x

    for stop in ["Water Mill", "Sea"] {
      tab.click(stop)
      expect_in_view(tab, "#picture")
      bar = tab.bounding_box(css(sliders))
      expect bar.y + bar.height <= F64(height) + 0.5

      // Shrinking the picture to a speck is no way to make it fit.
      picture = tab.bounding_box(css("#picture"))
      expect picture.width >= 130.0 and picture.height >= 130.0
      expect tab.bounding_box(css(".glow")) == picture
    }
  }
}

test "in any window, tabbing either way shows each control, and a slider scrolls nothing away" {
  set_time_limit(300s)
  (width, height) = each(windows)
  tab = open_with(:mouse, width, height)
  controls = tab.count(css("button, input, [tabindex='0']"))
  tab.press("tab")
  for key in ["tab", "shift+tab"] {
    for _ in 1..controls {
      map = tab.bounding_box(css("#map"))
      tab.press(key)
      if tab.count(css("{sliders} :focus")) == 1 {
        expect tab.bounding_box(css("#map")) == map
      } else {
        expect_in_view(tab, ":focus")
      }
    }
  }
}

test "on a laptop, every button and the story are whole above the sliders, with no scrolling" {
  set_time_limit(300s)
  (width, height) = each((1380, 860), (1280, 620))
  pointer = each(Pointer.all)
  tab = open_with(pointer, width, height)
  everything = "h1, .stage button, .story p, figcaption"
  expect_in_view(tab, everything, count: 20)
  for choice in ["Follow a grain", handful, "Let it go"] {
    tab.click(choice)
    for scene in longest_words {
      go_to(tab, scene)
      expect_in_view(tab, everything, count: 20)

      // A touch screen's taller buttons can leave a few pixels of margin to scroll.
      if pointer == :mouse { expect tab.bounding_box(css("main")).height == F64(height) }
    }
  }
}

// The large picture and its two buttons are in view, and it and the map are just where they were.
fn expect_still_in_view(tab: BrowserTab, before: [BoundingBox]) {
  expect_in_view(tab, "#picture, #viewer button", count: 3)
  expect tab.bounding_boxes(css("#map, #picture")) == before
}

test "on a phone, a touched stop's picture and both buttons stay in view while a stack is laid" {
  set_time_limit(300s)
  (width, height) = each((844, 390), (390, 800))
  tab = open_with(each(Pointer.all), width, height)
  tab.click(each("One grain", handful))
  for scene in longest_words {
    tab.click(css("h1"))
    go_to(tab, scene)
    expect_in_view(tab, "#picture, #viewer button", count: 3)

    before = tab.bounding_boxes(css("#map, #picture"))
    tab.click("Lay all pictures together")
    _ = at_each_turn(tab, () => expect_still_in_view(tab, before))
    expect_still_in_view(tab, before)
  }
}

test "on the narrowest phone, a handful's badge fits at every turn" {
  set_time_limit(120s)
  tab = open_with(each(Pointer.all), 320, 640)
  tab.click(handful)
  tab.click("Lay all pictures together")
  expect at_each_turn(tab, () => tab.overflows_horizontally(css("html"))) == List.filled(10, false)
  expect heading(tab) == "All Together" and badge(tab) == "400 of the handful"
  expect_inside(tab, "#viewer .group-badge, .play", whole_window(320, 640), count: 2)
}

test "in any window, the names and numbers are whole on the map, and none overlaps another" {
  set_time_limit(300s)
  tab = open_following(handful, middle_grain)
  labels = "#map :is(.name, .count, .group-badge)"
  for (minutes, rain, year) in [(3, 4, 0), (3, 0, 12), (3, 4, 60), (55, 8, 60)] {
    slide(tab, minutes: minutes, rain: rain, year: year)
    for (width, height) in windows {
      tab.resize(width, height)
      expect_inside(tab, labels, tab.bounding_box(css("#map")), count: 30)
      expect_no_overlaps(tab, labels)
    }
  }
}
