import test_tabs { css, open_tab, wait }
import ./reading { counts, drawn, in_order, roundel }

with test_tabs

test "the stack grows a picture at a time, and the travelers complete it" {
  tab = open_tab("/")
  tab.click("Lay all pictures together")
  wait(500ms)
  expect tab.texts(css("#viewer h2")) == ["+ Footbridge"]
  expect tab.texts(css(".station[aria-pressed=true] .name")) == ["Pouring Steps", "Footbridge"]
  expect drawn(tab, "#picture")
    == in_order(roundel(tab, "Pouring Steps") + roundel(tab, "Footbridge"))

  wait(450ms * 7)
  expect tab.texts(css("#viewer h2")) == ["+ Sea"]
  expect tab.has_text(css(".caption"), "One picture is laid over another.")
  expect drawn(tab, "#picture").size == 12_800 - counts(tab)[9]

  wait(450ms)
  expect tab.is_visible("All Together") and tab.is_visible("All 12,800 grains")
  expect tab.has_text(css(".caption"), "Every grain is somewhere.")
  expect drawn(tab, "#picture") == drawn(tab, "#laid")
}

test "no slider changes the full stack" {
  tab = open_tab("/")
  original = drawn(tab, "#laid")
  tab.click("Lay all pictures together")
  wait(5s)
  for (slider, value) in [("Sweeping", "37"), ("Rains", "8"), ("Years", "0"), ("Years", "3120")] {
    tab.type(slider, value)
    expect drawn(tab, "#picture") == original
  }
}

test "touching a stop while the stack grows shows that stop, and it stays" {
  tab = open_tab("/")
  tab.click("Lay all pictures together")
  wait(1s)
  tab.click("Mangroves")
  wait(5s)
  expect drawn(tab, "#picture") == roundel(tab, "Mangroves")
}

test "a stack that's taken apart goes back to the last stop, and can be laid afresh" {
  tab = open_tab("/")
  tab.click("Sea")
  tab.click("Lay all pictures together")
  wait(2s)
  tab.click("Take the pictures apart")
  expect tab.texts(css("#viewer h2")) == ["Sea"]
  tab.click("Lay all pictures together")
  expect tab.texts(css("#viewer h2")) == ["Pouring Steps"]
  wait(5s)
  expect tab.is_visible("All Together")
}
