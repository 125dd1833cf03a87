// The proofs stop at the rules' answers. These tests check that the page draws those answers.
import test_tabs { BrowserTab, open_tab }
import ./helpers/drawings { Dot, drawn, in_order, roundel }
import ./helpers/readouts { counts }
import ./mandala { Grain }
import ./route
import ./words

with test_tabs

data Setting { minutes: Minutes, rain: Rain, week: Week }

fn at_home(grains: [Grain]) -> List<Dot> {
  in_order(grains.map(grain => Dot { at: grain.home, color: grain.color }))
}

fn expect_to_show(tab: BrowserTab, setting: Setting) {
  laid = mandala.lay()
  swept = sweep.swept(laid, sweep.plan(laid)[..setting.minutes])
  line = route.Line()

  var on_the_board = List<Dot>(), afloat = List<Dot>(), by_place = Map<river.Place, List<Grain>>()
  for spot, grain in swept {
    journey = river.journey(spot, setting.rain)
    place = journey.place(setting.week)
    by_place.get_or_insert(place, []).push(grain)
    on_the_board.push(Dot { at: laid[spot].home, color: grain.color })
    if place == :traveling {
      at = line.position(spot, journey.distance(setting.week), setting.rain)
      afloat.push(Dot { at, color: grain.color })
    }
  }

  expect drawn(tab, "#laid") == at_home(laid)
  expect drawn(tab, "#swept") == in_order(on_the_board)
  expect drawn(tab, "#afloat") == in_order(afloat)
  for i, place in pictures.places {
    grains = by_place.get(place) else []
    expect roundel(tab, words.title(place)) == at_home(grains) and counts(tab)[i] == grains.size
    if place == :resting(:footbridge) { expect drawn(tab, "#picture") == at_home(grains) }
  }
}

test "each dot is where the rules put it, whichever way the sliders came" {
  set_time_limit(300s)
  tab = open_tab("/")
  var setting = Setting { minutes: 3, rain: 4, week: 24 * 52 }
  expect_to_show(tab, setting)

  moves = [
    ("Sweeping", 60), ("Rains", 0), ("Years", 3120), ("Years", 1027), ("Rains", 8),
    ("Sweeping", 17), ("Years", 13), ("Years", 0),
  ]

  for (slider, value) in moves {
    tab.type(slider, "{value}")
    match slider {
      "Sweeping" => setting.minutes = value
      "Rains" => setting.rain = value
      else => setting.week = value
    }

    expect_to_show(tab, setting)
  }
}
