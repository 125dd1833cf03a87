import test_tabs { css, open_tab }
import ./reading { counts }

with test_tabs

test "the page says that its pattern and its route are imagined" {
  expect open_tab("/").is_visible("This pattern and this route are imagined.")
}

test "a stop can be chosen from the keyboard" {
  tab = open_tab("/")
  tab.focus("Footbridge")
  tab.press("tab")
  tab.press("enter")
  expect tab.texts(css("#viewer h2")) == ["Water Mill"]
}

test "at any width, the page fits and a touched stop's picture is clear of the sliders" {
  set_time_limit(120s)
  tab = open_tab("/")
  tab.type("Sweeping", "44")
  tab.type("Rains", "7")
  for (width, height) in [(320, 640), (390, 800), (800, 1000), (1000, 700), (1380, 860)] {
    tab.resize(width, height)
    expect not tab.overflows_horizontally(css("html"))
    expect not tab.bounding_box(css("label[for=sweeping]"))
      .overlaps(tab.bounding_box(css(".setting", text: "Longer, 44 min")))
    expect not tab.overflows_horizontally(css("label[for=sweeping]"))
    expect tab.bounding_box("Pouring Steps").x >= tab.bounding_box(css("#map")).x

    tab.click("Water Mill")
    picture = tab.bounding_box(css("#picture"))
    sliders = tab.bounding_box(css("[aria-label=Sliders]"))
    expect 0.0 <= picture.y and picture.y + picture.height <= sliders.y
  }
}

test "whatever is pressed, every grain is counted" {
  set_time_limit(120s)
  tab = open_tab("/")
  tab.set_frame_rate(4)
  for _ in 0..8 {
    tab.run_random_steps(5)
    expect counts(tab).sum() == 12_800
  }
}
