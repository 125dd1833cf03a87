import test_tabs { BrowserTab, css, open_tab, wait }
import ./helpers/controls { open_following, pinch, slide }
import ./helpers/drawings { drawn, in_order, roundel }
import ./helpers/grains { petal }
import ./helpers/readouts { badge, counts, heading, is_closing, number, says, settings, share }
import ./helpers/stacks { at_each_turn }

with test_tabs

test "the stack grows a picture at a time, and the travelers complete it" {
  tab = open_tab("/")
  tab.click("Lay all pictures together")
  wait(500ms)
  expect heading(tab) == "+ Footbridge"
  expect tab.texts(css(".station[aria-pressed=true] .name")) == ["Pouring Steps", "Footbridge"]
  expect drawn(tab, "#picture")
    == in_order(roundel(tab, "Pouring Steps") + roundel(tab, "Footbridge"))

  wait(450ms * 7)
  expect heading(tab) == "+ Sea"
  expect says(tab, "One picture is laid over another.")
  expect drawn(tab, "#picture").size == 12_800 - counts(tab)[9]

  wait(450ms)
  expect tab.is_visible("All Together") and tab.is_visible("All 12,800 grains")
  expect is_closing(tab)
  expect drawn(tab, "#picture") == drawn(tab, "#laid")
}

test "no slider changes the full stack" {
  tab = open_tab("/")
  original = drawn(tab, "#laid")
  tab.click("Lay all pictures together")
  wait(5s)
  for (slider, value) in [("Sweeping", "37"), ("Rains", "8"), ("Years", "0"), ("Years", "3120")] {
    tab.type(slider, value)
    expect drawn(tab, "#picture") == original
  }
}

test "touching a stop while the stack grows shows that stop, and it stays" {
  tab = open_tab("/")
  tab.click("Lay all pictures together")
  wait(1s)
  tab.click("Mangroves")
  wait(5s)
  expect drawn(tab, "#picture") == roundel(tab, "Mangroves")
}

test "a stack that's taken apart goes back to the last stop, and can be laid afresh" {
  tab = open_tab("/")
  tab.click("Sea")
  tab.click("Lay all pictures together")
  wait(2s)
  tab.click("Take the pictures apart")
  expect heading(tab) == "Sea"
  tab.click("Lay all pictures together")
  expect heading(tab) == "Pouring Steps"
  wait(5s)
  expect tab.is_visible("All Together")
}

// Lays the pictures together, and gives each turn's heading and number of dots.
fn headings_and_sizes(tab: BrowserTab) -> List<(Text, Int)> {
  tab.click("Lay all pictures together")
  at_each_turn(tab, () => {
    size = drawn(tab, "#picture").size
    expect share(tab).contains("{size.with_commas()} ")
    (heading(tab), size)
  })
}

test "at 5 years, the seven empty stops get no turn" {
  tab = open_tab("/")
  slide(tab, year: 5)
  expect counts(tab) == [9657, 248, 0, 0, 0, 0, 0, 0, 0, 2895]
  expect headings_and_sizes(tab)
    == [("Pouring Steps", 9657), ("+ Footbridge", 9905), ("All Together", 12_800)]
}

test "just poured, the pictures are all together at once" {
  tab = open_tab("/")
  slide(tab, year: 0)
  expect headings_and_sizes(tab) == [("All Together", 12_800)]
  expect tab.is_visible("Take the pictures apart")
}

test "a stop with exactly 100 grains gets its turn" {
  tab = open_tab("/")
  slide(tab, rain: 0, year: 10)
  expect counts(tab)[2] == 100
  expect headings_and_sizes(tab) == [
    ("Pouring Steps", 6663), ("+ Footbridge", 7319), ("+ Water Mill", 7419),
    ("All Together", 12_800),
  ]
}

test "when nothing is afloat, the sea's turn is the last" {
  set_time_limit(120s)
  tab = open_tab("/")
  slide(tab, year: 60)
  seen = headings_and_sizes(tab)
  expect seen.size == 9 and seen[7..] == [("+ Mangroves", 10_208), ("All Together", 12_800)]
}

test "a skipped stop's few grains are in the full stack, and it can still be visited" {
  tab = open_tab("/")
  slide(tab, year: 3)
  expect counts(tab) == [11_926, 11, 0, 0, 0, 0, 0, 0, 0, 863]
  expect headings_and_sizes(tab) == [("Pouring Steps", 11_926), ("All Together", 12_800)]
  expect drawn(tab, "#picture") == drawn(tab, "#laid")

  tab.click("Footbridge")
  expect heading(tab) == "Footbridge" and drawn(tab, "#picture").size == 11
}

test "so are the last few travelers" {
  set_time_limit(120s)
  tab = open_tab("/")
  slide(tab, rain: 0, year: 59)
  expect counts(tab)[9] == 30
  seen = headings_and_sizes(tab)
  expect seen.size == 9 and seen[7].0 == "+ Mangroves"
  expect drawn(tab, "#picture") == drawn(tab, "#laid")
}

test "an empty stop comes back when the stack is taken apart, and the next press decides afresh" {
  set_time_limit(120s)
  tab = open_tab("/")
  slide(tab, year: 5)
  tab.click("Sea")
  tab.click("Lay all pictures together")
  wait(500ms)
  expect heading(tab) == "+ Footbridge"
  tab.click("Take the pictures apart")
  for _ in 0..2 {
    expect heading(tab) == "Sea" and drawn(tab, "#picture").is_empty()
    wait(5s)
  }

  slide(tab, year: 24)
  expect headings_and_sizes(tab).map(turn => turn.0) == [
    "Pouring Steps", "+ Footbridge", "+ Water Mill", "+ Rice Terrace", "+ Gorge Pool",
    "+ Little Sandbar", "+ Ferry Landing", "+ Mangroves", "+ Sea", "All Together",
  ]
}

test "a group's numbers don't decide the turns" {
  set_time_limit(120s)
  tab = open_following(pinch, petal)
  slide(tab, minutes: 55, year: 5)
  tab.click("Lay all pictures together")
  expect at_each_turn(tab, () => (heading(tab), badge(tab))) == [
    ("Pouring Steps", "76 of the pinch"), ("+ Footbridge", "78 of the pinch"),
    ("All Together", "100 of the pinch"),
  ]
}

test "a slider that's moved after the press neither adds a turn nor takes one away" {
  tab = open_tab("/")
  slide(tab, year: 5)
  tab.click("Lay all pictures together")
  slide(tab, year: each(0, 24))
  expect at_each_turn(tab, () => heading(tab)) == ["Pouring Steps", "+ Footbridge", "All Together"]
  expect drawn(tab, "#picture") == drawn(tab, "#laid")
}

test "if Play is pressed during the turns, they still go by the totals where the years rested" {
  set_time_limit(120s)
  tab = open_tab("/")
  tab.set_frame_rate(10)
  slide(tab, year: 3)
  tab.click("Play")
  wait(1800ms)
  tab.click("Lay all pictures together")
  expect counts(tab)[1] >= 100 and counts(tab)[2] < 100

  tab.click("Play")
  wait(500ms)
  expect heading(tab) == "+ Footbridge" and counts(tab)[2] >= 100
  wait(450ms)
  expect heading(tab) == "All Together" and drawn(tab, "#picture") == drawn(tab, "#laid")
}

// Presses Play at a notch of Years, and lets it run.
fn play_from(tab: BrowserTab, week: Int, time: Duration) {
  slide(tab, week: week)
  tab.click("Play")
  wait(time)
}

test "laying the pictures together pauses the years at the next notch, until Play is pressed" {
  set_time_limit(120s)
  tab = open_tab("/")
  play_from(tab, 5 * 52, 100ms)
  expect tab.is_visible("Pause")
  expect headings_and_sizes(tab)
    == [("Pouring Steps", 9272), ("+ Footbridge", 9554), ("All Together", 12_800)]
  wait(1s)
  expect tab.is_visible("Play") and tab.value("Years") == "273"

  tab.set_frame_rate(4)
  tab.click("Play")
  wait(1s)
  expect tab.is_visible("Pause") and tab.is_visible("7 years")
  expect heading(tab) == "All Together" and drawn(tab, "#picture") == drawn(tab, "#laid")
}

test "a stop that reaches 100 grains only at that notch gets its turn" {
  set_time_limit(120s)
  tab = open_tab("/")
  play_from(tab, 195, 50ms)
  expect counts(tab)[1] < 100
  expect headings_and_sizes(tab)
    == [("Pouring Steps", 10_952), ("+ Footbridge", 11_057), ("All Together", 12_800)]
  expect counts(tab)[1] == 105 and tab.value("Years") == "208"
}

test "the last travelers don't land before their turn, or when the pictures are taken apart" {
  set_time_limit(120s)
  tab = open_tab("/")
  slide(tab, rain: 0)
  play_from(tab, 56 * 52, 100ms)
  seen = headings_and_sizes(tab)
  expect seen.size == 10 and seen[8..] == [("+ Sea", 12_470), ("All Together", 12_800)]
  tab.click("Take the pictures apart")
  wait(1s)
  expect tab.is_visible("Play") and tab.value("Years") == "2925"
}

type Running = nothing | years | brushes | both

// The rain, the notch of Years and how long things run for. They go from the pouring to a Play that
// ends before the press, and a Replay.
const presses: List<(Int, Int, Duration)> = [
  (4, 0, 800ms),
  (8, 21, 300ms),
  (2, 90, 0ms),
  (0, 224, 100ms),
  (4, 239, 500ms),
  (6, 240, 700ms),
]

test "whatever was running before the press, each turn adds 100 grains or more" {
  set_time_limit(300s)
  (rain, notch, delay) = each(presses)
  running = each(Running.all)
  tab = open_tab("/")
  tab.set_frame_rate(10)
  if running is :brushes | :both { tab.click("Keep sweeping") }
  slide(tab, rain: rain, week: notch * 13)
  if running is :years | :both { tab.click(css(".play")) }
  wait(delay)

  tab.click("Lay all pictures together")
  (totals, week) = (counts(tab), number(tab.value("Years")))
  expect week % 13 == 0
  if running is :nothing | :brushes { expect week == notch * 13 }

  sizes = at_each_turn(tab, () => {
    expect counts(tab) == totals
    number(share(tab).replace("All ", "").cut(' ').0)
  })

  expect sizes.size == totals.count(total => total >= 100) and sizes.last() == 12_800
  expect sizes[0] >= 100
  for turn in 1..sizes.size { expect sizes[turn] >= sizes[turn - 1] + 100 }
}

test "when the years are over, the full stack's suggestion replays them and keeps every grain" {
  set_time_limit(120s)
  tab = open_tab("/")
  tab.set_frame_rate(4)
  slide(tab, year: 60)
  tab.click("Lay all pictures together")
  wait(5s)
  expect heading(tab) == "All Together" and tab.is_visible("Replay")

  tab.click("Let the years pass")
  expect tab.value("Years") == "0" and tab.texts(css(".play")) == ["Pause"]
  wait(1s)
  expect number(tab.value("Years")) > 52 and drawn(tab, "#picture").size == 12_800
}

test "laying the pictures together doesn't pause the brushes" {
  set_time_limit(120s)
  tab = open_tab("/")
  tab.click("Keep sweeping")
  tab.click("Lay all pictures together")
  wait(7s)
  expect settings(tab) == ["Patient, 60 min", "Steady", "24 years"]

  tab.click("Take the pictures apart")
  expect heading(tab) == "Footbridge" and share(tab) == "1,326 of 12,800 grains"
  expect says(tab, "The whole mandala")
  expect tab.texts(css("#viewer .primary")) == ["Visit the smallest stop"]
}
