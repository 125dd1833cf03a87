import test_tabs { open_tab, wait }
import ./helpers/drawings { drawn }
import ./helpers/readouts { badges, counts, heading, says, settings, share }

with test_tabs

test "the page says that its pattern and its route are imagined" {
  expect open_tab("/").is_visible("This pattern and this route are imagined.")
}

test "README.md's first visit goes from a torn wedge to the faint whole, and then all together" {
  set_time_limit(120s)
  tab = open_tab("/")
  expect settings(tab) == ["Brief, 3 min", "Steady", "24 years"] and heading(tab) == "Footbridge"
  expect share(tab) == "1,326 of 12,800 grains" and says(tab, "Only a torn wedge.")

  tab.click("Keep sweeping")
  wait(7s)
  expect settings(tab)[0] == "Patient, 60 min"
  expect share(tab) == "1,326 of 12,800 grains" and says(tab, "The whole mandala, faintly.")

  tab.click("Visit the smallest stop")
  expect heading(tab) == "Little Sandbar"
  expect share(tab) == "605 of 12,800 grains" and says(tab, "The whole mandala, faintly.")

  tab.click("Lay all pictures together")
  wait(5s)
  expect heading(tab) == "All Together" and share(tab) == "All 12,800 grains"
  expect drawn(tab, "#picture") == drawn(tab, "#laid")
}

test "a stop can be chosen from the keyboard" {
  tab = open_tab("/")
  tab.focus("Footbridge")
  tab.press("tab")
  tab.press("enter")
  expect heading(tab) == "Water Mill"
}

test "whatever is pressed, every grain is counted" {
  set_time_limit(300s)
  tab = open_tab("/")
  tab.set_frame_rate(4)
  for _ in 0..8 {
    tab.run_random_steps(5)
    expect counts(tab).sum() == 12_800
    expect (badges(tab).size, badges(tab).sum()) is (0, 0) | (10, 100) | (10, 400)
  }
}
