import test_tabs { open_tab }
import ./helpers/controls { slide }
import ./helpers/drawings { drawn }

with test_tabs

test "the brushes smear the colors over the same spots, and sliding back undoes that" {
  tab = open_tab("/")
  laid = drawn(tab, "#laid")
  expect laid.size == 12_800

  slide(tab, minutes: 20)
  swept = drawn(tab, "#swept")
  expect swept != laid and swept.map(dot => dot.at) == laid.map(dot => dot.at)

  slide(tab, minutes: 0)
  expect drawn(tab, "#swept") == laid
}
