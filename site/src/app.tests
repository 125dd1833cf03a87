import test_tabs { BoundingBox, BrowserTab, css, open_tab }
import ./helpers/controls { handful, open_following, slide }
import ./helpers/grains { middle_grain }
import ./helpers/layout { Pointer, expect_in_view, open_with, windows }
import ./helpers/readouts { counts, heading, tallies }
import ./helpers/stacks { at_each_turn }

with test_tabs

test "the page says that its pattern and its route are imagined" {
  expect open_tab("/").is_visible("This pattern and this route are imagined.")
}

test "a stop can be chosen from the keyboard" {
  tab = open_tab("/")
  tab.focus("Footbridge")
  tab.press("tab")
  tab.press("enter")
  expect heading(tab) == "Water Mill"
}

test "on a phone, tabbing to the sea brings it out from behind the sliders" {
  set_time_limit(120s)
  tab = open_tab("/")
  tab.resize(360, 700)
  tab.press_in("Mangroves", "tab")
  expect tab.is_focused("Sea")
  expect not tab.bounding_box("Sea").overlaps(tab.bounding_box(css("[aria-label=Sliders]")))
}

test "in any window, the page fits and a touched stop's picture is clear of the sliders" {
  set_time_limit(300s)
  tab = open_tab("/")
  slide(tab, minutes: 44, rain: 7)
  for (width, height) in windows {
    tab.resize(width, height)
    expect not tab.overflows_horizontally(css("html"))
    expect not tab.bounding_box(css("label[for=sweeping]"))
      .overlaps(tab.bounding_box(css(".setting", text: "Longer, 44 min")))
    expect not tab.overflows_horizontally(css("label[for=sweeping]"))
    expect tab.bounding_box("Pouring Steps").x >= tab.bounding_box(css("#map")).x

    for stop in ["Water Mill", "Sea"] {
      tab.click(stop)
      picture = tab.bounding_box(css("#picture"))
      sliders = tab.bounding_box(css("[aria-label=Sliders]"))
      expect 0.0 <= picture.y and picture.y + picture.height <= sliders.y
      expect sliders.y + sliders.height <= F64(height) + 0.5

      // Shrinking the picture to a speck is no way to make it fit.
      expect picture.width >= 130.0 and picture.height >= 130.0
      expect tab.bounding_box(css(".glow")) == picture
    }
  }
}

test "in any window, tabbing either way shows each control, and a slider scrolls nothing away" {
  set_time_limit(300s)
  tab = open_tab("/")
  controls = tab.count(css("button, input, [tabindex='0']"))
  (width, height) = each(windows)
  tab.resize(width, height)
  tab.press("tab")
  for key in ["tab", "shift+tab"] {
    for _ in 1..controls {
      map = tab.bounding_box(css("#map"))
      tab.press(key)
      if tab.count(css("[aria-label=Sliders] :focus")) == 1 {
        expect tab.bounding_box(css("#map")) == map
        continue
      }

      control = tab.bounding_box(css(":focus"))
      sliders = tab.bounding_box(css("[aria-label=Sliders]"))
      expect 0.0 <= control.y and control.y + control.height <= sliders.y
    }
  }
}

// Between them, these sweeps, years and places have the longest captions, buttons and stories.
const wordy_scenes: List<(Int, Int, Text)> = [
  (3, 24, "Sea"), (22, 60, "Footbridge"), (55, 60, "Ferry Landing"),
  (55, 0, "Pouring Steps"), (55, 9, "Travelers"),
]

test "on a laptop, every button and the story are whole above the sliders, with no scrolling" {
  set_time_limit(300s)
  (width, height) = each((1380, 860), (1280, 620))
  pointer = each(Pointer.all)
  tab = open_with(pointer, width, height)
  everything = "h1, .stage button, .story p, figcaption"
  expect_in_view(tab, everything, 20)
  for choice in ["Follow a grain", handful, "Let it go"] {
    tab.click(choice)
    for (minutes, year, place) in wordy_scenes {
      slide(tab, minutes: minutes, year: year)
      tab.click(place)
      expect_in_view(tab, everything, 20)

      // A touch screen's taller buttons can leave a few pixels of margin to scroll.
      if pointer == :mouse { expect tab.bounding_box(css("main")).height == F64(height) }
    }
  }
}

fn expect_in_view_as(tab: BrowserTab, before: [BoundingBox]) {
  expect_in_view(tab, "#picture, #viewer button", 3)
  expect tab.bounding_boxes(css("#map, #picture")) == before
}

test "on a phone, a touched stop's picture and both buttons stay in view while a stack is laid" {
  set_time_limit(300s)
  (width, height) = each((844, 390), (390, 800))
  tab = open_with(each(Pointer.all), width, height)
  tab.click(each("One grain", handful))
  for (minutes, year, place) in wordy_scenes {
    slide(tab, minutes: minutes, year: year)
    tab.click(css("h1"))
    tab.click(place)
    expect_in_view(tab, "#picture, #viewer button", 3)

    before = tab.bounding_boxes(css("#map, #picture"))
    tab.click("Lay all pictures together")
    _ = at_each_turn(tab, () => expect_in_view_as(tab, before))
    expect_in_view_as(tab, before)
  }
}

test "starting a group moves no drawing or button from under the visitor's finger" {
  set_time_limit(120s)
  (width, height) = each((1380, 860), (1280, 620), (844, 390), (390, 800))
  tab = open_tab("/")
  tab.resize(width, height)
  tab.click("One grain")
  targets = css("#laid, #picture, #map, .story button, #viewer button")
  before = tab.bounding_boxes(targets)
  tab.click(handful)
  expect tab.bounding_boxes(targets) == before
}

test "in any window, the names and numbers are whole on the map, and none overlaps another" {
  set_time_limit(300s)
  tab = open_following(handful, middle_grain)
  for (minutes, rain, year) in [(3, 4, 0), (3, 0, 12), (3, 4, 60), (55, 8, 60)] {
    slide(tab, minutes: minutes, rain: rain, year: year)
    for (width, height) in windows {
      tab.resize(width, height)
      map = tab.bounding_box(css("#map"))
      labels = tab.bounding_boxes(css("#map :is(.name, .count, .tally)"))
      expect labels.size == 30
      for at, label in labels {
        expect not labels[..at].any(other => other.overlaps(label))
        expect map.x <= label.x and label.x + label.width <= map.x + map.width
        expect map.y <= label.y and label.y + label.height <= map.y + map.height
      }
    }
  }
}

test "whatever is pressed, every grain is counted" {
  set_time_limit(300s)
  tab = open_tab("/")
  tab.set_frame_rate(4)
  for _ in 0..8 {
    tab.run_random_steps(5)
    expect counts(tab).sum() == 12_800
    expect (tallies(tab).size, tallies(tab).sum()) is (0, 0) | (10, 100) | (10, 400)
  }
}
