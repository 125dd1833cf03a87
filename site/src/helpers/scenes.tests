// Scenes whose words are the hardest to lay out.
import test_tabs { BrowserTab }
import ./controls { slide }
import ./readouts { says }

// The sliders' settings, the place that's touched, and some words of the caption that it then has.
pub data Scene { minutes: Int, rain: Int, year: Int, place: Text, caption: Text }

// Between them, these have the longest captions, buttons and stories.
pub const longest_words: List<Scene> = [
  Scene { minutes: 3, rain: 4, year: 24, place: "Sea", caption: "torn wedge" },
  Scene { minutes: 22, rain: 4, year: 60, place: "Footbridge", caption: "still gaps" },
  Scene { minutes: 55, rain: 4, year: 60, place: "Ferry Landing", caption: "from their neighbors" },
  Scene { minutes: 55, rain: 4, year: 0, place: "Pouring Steps", caption: "The sand lies where" },
  Scene { minutes: 55, rain: 4, year: 9, place: "Travelers", caption: "between stops" },
]

// Between them, these have each caption that the page doesn't open with, each suggestion, the
// longest names and the longest settings of the sliders.
pub const every_wording: List<Scene> = [
  Scene { minutes: 0, rain: 7, year: 0, place: "Pouring Steps", caption: "The sand lies where" },
  Scene { minutes: 0, rain: 7, year: 0, place: "Travelers", caption: "Nothing is afloat" },
  Scene { minutes: 0, rain: 7, year: 0, place: "Sea", caption: "No sand has settled" },
  Scene { minutes: 0, rain: 7, year: 9, place: "Travelers", caption: "between stops" },
  Scene { minutes: 22, rain: 7, year: 3, place: "Footbridge", caption: "too soon to say" },
  Scene { minutes: 22, rain: 7, year: 60, place: "Ferry Landing", caption: "still gaps" },
  Scene { minutes: 44, rain: 7, year: 60, place: "Ferry Landing", caption: "so finely" },
  Scene {
    minutes: 55,
    rain: 7,
    year: 60,
    place: "Little Sandbar",
    caption: "from their neighbors",
  },
]

pub fn go_to(tab: BrowserTab, scene: Scene) {
  slide(tab, minutes: scene.minutes, rain: scene.rain, year: scene.year)
  tab.click(scene.place)
  expect says(tab, scene.caption)
}
