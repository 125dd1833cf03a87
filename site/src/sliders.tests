import test_tabs { css, open_tab, wait }
import ./helpers/controls { slide }
import ./helpers/drawings { drawn }
import ./helpers/readouts { counts, number, settings }

with test_tabs

test "two years pass each second until it's paused, just as the slider would show them" {
  set_time_limit(120s)
  tab = open_tab("/")
  tab.set_frame_rate(4)
  tab.click("Play")
  wait(2300ms)
  tab.click("Pause")
  wait(2s)
  expect tab.is_visible("28 years")

  (played, notch) = (drawn(tab, "#afloat"), tab.value("Years"))
  slide(tab, year: 60)
  tab.type("Years", notch)
  expect drawn(tab, "#afloat") == played
}

test "playing stops at the end, and replays from the pouring" {
  tab = open_tab("/")
  tab.set_frame_rate(4)
  slide(tab, year: 59)
  tab.click("Play")
  wait(2s)
  expect tab.is_visible("60 years")
  tab.click("Replay")
  expect counts(tab)[0] == 12_800 and tab.is_visible("Pause")
}

test "a hand on a slider stops the page from moving that one, and only that one" {
  tab = open_tab("/")
  tab.set_frame_rate(4)
  tab.click("Play")
  tab.click("Keep sweeping")
  tab.click("Keep sweeping")
  wait(1s)
  expect tab.value("Sweeping") == "13"

  slide(tab, minutes: 2, rain: 0)
  wait(1s)
  expect tab.value("Sweeping") == "2" and number(tab.value("Years")) > 27 * 52

  slide(tab, year: 10)
  wait(1s)
  expect tab.is_visible("10 years") and tab.is_visible("Play")
}

test "the years wait while the tab is hidden" {
  tab = open_tab("/")
  tab.set_frame_rate(4)
  tab.click("Play")
  wait(300ms)
  tab.hide()
  wait(1m)
  tab.show()
  wait(300ms)

  // That's 0.6 seconds in view, and a quarter of a second at most for the gap.
  expect tab.is_visible("25 years") and tab.is_visible("Pause")
}

test "the rains are named from Mist to Monsoon" {
  tab = open_tab("/")
  names = List.filled_by(9, rain => {
    slide(tab, rain: rain)
    settings(tab)[1]
  })

  expect names == [
    "Mist", "Drizzle", "Light", "Showery", "Steady", "Soaking", "Heavy", "Torrential", "Monsoon",
  ]
}

test "a screen reader gets each slider's setting in words, and the large picture's name" {
  tab = open_tab("/")
  slide(tab, minutes: 0, rain: 3, week: 39)
  for (slider, setting) in [
    ("Sweeping", "Not at all"), ("Rains", "Showery"), ("Years", "Under a year"),
  ] {
    expect tab.attribute(slider, "aria-valuetext") == setting
  }

  expect tab.name_of(css("#picture svg")) == "Footbridge: its grains, drawn where they first lay"
}
