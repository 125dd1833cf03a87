import test_tabs { BrowserTab, css, open_tab, wait }
import ./geometry { Point, origin }
import ./helpers/controls { slide }
import ./helpers/drawings { Dot, drawn, in_order, roundel }
import ./helpers/readouts { caption, counts, heading, says, share, titles }

with test_tabs

test "touching a place shows its own grains, name and count" {
  set_time_limit(120s)
  tab = open_tab("/")
  for at, title in titles(tab) {
    tab.click(title)
    expect heading(tab) == title
    expect tab.texts(css(".station[aria-pressed=true] .name")) == [title]
    expect share(tab) == "{counts(tab)[at].with_commas()} of 12,800 grains"
    expect drawn(tab, "#picture") == roundel(tab, title)
  }
}

test "the guide lines are ruled where the heart, the star and the petals end" {
  tab = open_tab("/")
  for at, radius in ["219", "687", "937"] {
    expect tab.attribute(css(".guides circle:nth-of-type({at + 1})"), "r") == radius
  }

  expect tab.count(css(".guides line[y1='-937'][y2='937']")) == 4
}

// The dots in each layer of the wash.
fn wash(tab: BrowserTab) -> List<List<Dot>> {
  layers = tab.count(css(".glow > *"))
  List.filled_by(layers, at => drawn(tab, ".glow > :nth-child({at + 1})"))
}

test "the wash is made from a place's own grains, and from no others" {
  set_time_limit(120s)
  tab = open_tab("/")
  slide(tab, minutes: each(3, 60))
  for title in titles(tab) {
    tab.click(title)
    (own, layers) = (roundel(tab, title), wash(tab))
    expect not layers.is_empty() and layers.all(layer => layer == own)

    // The dots and the wash are all the sand that's there.
    expect tab.count(css("#viewer path.lapis")) == layers.size + 1
  }
}

test "a stop that has no grains has nothing in its wash" {
  tab = open_tab("/")
  slide(tab, minutes: 60, year: 0)
  expect wash(tab).all(layer => layer.is_empty())
}

test "a stack's wash is made from the pictures laid so far, and the full stack has none" {
  tab = open_tab("/")
  slide(tab, minutes: 60)
  tab.click("Lay all pictures together")
  wait(500ms)
  so_far = in_order(roundel(tab, "Pouring Steps") + roundel(tab, "Footbridge"))
  layers = wash(tab)
  expect not layers.is_empty() and layers.all(layer => layer == so_far)

  wait(5s)
  expect wash(tab).is_empty()
}

test "sweeping turns the footbridge's wedge into ribbons, and then into the whole" {
  tab = open_tab("/")
  slide(tab, year: 60)
  expect says(tab, "Only a torn wedge.")
  expect not drawn(tab, "#picture").any(dot => dot.at.x < -300 and dot.at.y > 0)

  slide(tab, minutes: 22)
  expect says(tab, "ribbons")

  slide(tab, minutes: 60)
  expect says(tab, "The whole mandala, faintly.")
  picture = drawn(tab, "#picture")
  expect picture.size == 1672
  for quarter in [0.0, 0.25, 0.5, 0.75] {
    expect 358 < picture.count(dot => quarter <= origin.turns_to(dot.at) < quarter + 0.25) < 478
  }
}

test "a patch that's thin by chance doesn't turn the whole into ribbons" {
  tab = open_tab("/")
  slide(tab, minutes: 55, rain: 8, year: 24)
  tab.click("Little Sandbar")
  expect says(tab, "The whole mandala, faintly.")
}

test "a picture with a bite out of its rim isn't called whole" {
  tab = open_tab("/")
  slide(tab, minutes: 34, rain: 7, year: 60)
  tab.click("Ferry Landing")
  expect drawn(tab, "#picture").all(dot => dot.at.distance_to(Point { x: -200, y: -960 }) > 290.0)
  expect says(tab, "there are still gaps")
}

test "one whole stop isn't taken to mean that every scoop is mixed" {
  tab = open_tab("/")
  slide(tab, minutes: 28, year: 60)
  expect says(tab, "there are still gaps")
  tab.click("Ferry Landing")
  expect says(tab, "The whole mandala") and not says(tab, "any one scoop")

  slide(tab, minutes: 45)
  expect says(tab, "any one scoop")
}

test "the footbridge's caption makes up its mind just once as the years pass" {
  set_time_limit(300s)
  tab = open_tab("/")
  slide(tab, minutes: each(11, 27))
  var said = List<Text>()
  for year in 0..=60 {
    slide(tab, year: year)
    now = caption(tab)
    if said.last() != now { said.push(now) }
  }

  // No sand, then too soon to say, and then what it shows.
  expect said.size == 3
}

test "the swept circle lights the scoop that the picture's grains came from" {
  tab = open_tab("/")
  slide(tab, year: 60)
  slide(tab, minutes: 60)

  // In steady rains, the footbridge gets the sand from 1,144 to 2,816 in the pour.
  scoop = drawn(tab, "#scoop")
  expect scoop.all(dot => 0.07 < origin.turns_to(dot.at) < 0.24)
  expect scoop.map(dot => Int(dot.color)).sorted()
    == drawn(tab, "#picture").map(dot => Int(dot.color)).sorted()
}

test "the captions fit the very start and the very end" {
  tab = open_tab("/")
  slide(tab, year: 0)
  expect says(tab, "No sand has settled here yet.") and drawn(tab, "#picture").is_empty()
  slide(tab, year: 3)
  expect says(tab, "Grains are still arriving")
  tab.click("Pouring Steps")
  expect says(tab, "The sand lies where it was poured.")
  tab.click("Travelers")
  expect says(tab, "These grains are between stops.")

  slide(tab, year: 60)
  expect says(tab, "Nothing is afloat")
  tab.click("Pouring Steps")
  expect says(tab, "Only a torn wedge.")
}

test "the suggestions lead from the wedge to the whole at the smallest stop, and back" {
  tab = open_tab("/")
  tab.click("Keep sweeping")
  wait(7s)
  expect tab.value("Sweeping") == "60"
  tab.click("Visit the smallest stop")
  expect heading(tab) == "Little Sandbar" and says(tab, "The whole mandala")
  expect counts(tab).min() == drawn(tab, "#picture").size
  tab.click("Try a brief sweep")
  expect tab.value("Sweeping") == "3" and not says(tab, "The whole mandala")
}

test "where there's nothing to see, the suggestions lead on to something" {
  tab = open_tab("/")
  tab.set_frame_rate(4)
  slide(tab, year: 0)
  tab.click("Travelers")
  tab.click("Visit the footbridge")
  tab.click("Let the years pass")
  wait(5s)
  expect says(tab, "Only a torn wedge.")
}
