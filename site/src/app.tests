import test_tabs { open_tab }
import ./helpers/readouts { badges, counts, heading }

with test_tabs

test "the page says that its pattern and its route are imagined" {
  expect open_tab("/").is_visible("This pattern and this route are imagined.")
}

test "a stop can be chosen from the keyboard" {
  tab = open_tab("/")
  tab.focus("Footbridge")
  tab.press("tab")
  tab.press("enter")
  expect heading(tab) == "Water Mill"
}

test "whatever is pressed, every grain is counted" {
  set_time_limit(300s)
  tab = open_tab("/")
  tab.set_frame_rate(4)
  for _ in 0..8 {
    tab.run_random_steps(5)
    expect counts(tab).sum() == 12_800
    expect (badges(tab).size, badges(tab).sum()) is (0, 0) | (10, 100) | (10, 400)
  }
}
