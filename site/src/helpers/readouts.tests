// Reads the page's words and numbers back.
import test_tabs { BrowserTab, css }

pub fn number(text: Str) -> Int {
  text.replace(",", "").to_int() else panic("that isn't a number")
}

// The counts on the map, from the Pouring Steps down to the Sea, and then the travelers'.
pub fn counts(tab: BrowserTab) -> List<Int> {
  tab.texts(css(".station .count")).map(text => number(text))
}

// How many of the group each place's badge says that it has, in the same order.
pub fn badges(tab: BrowserTab) -> List<Int> {
  tab.texts(css(".station .group-badge")).map(text => number(text.cut(' ').0))
}

// The places' names, in the same order.
pub fn titles(tab: BrowserTab) -> List<Text> { tab.texts(css(".station .name")) }

// The names of the places whose small pictures ring the followed grain.
pub fn ringed(tab: BrowserTab) -> List<Text> { tab.texts(css(".station:has(.ring) .name")) }

// What Sweeping, Rains and Years say that they're set to.
pub fn settings(tab: BrowserTab) -> List<Text> { tab.texts(css(".setting")) }

// The large picture's heading, its share of the sand, and the badge with its number of the group.
pub fn heading(tab: BrowserTab) -> Text { text_of(tab, "#viewer h2") }
pub fn share(tab: BrowserTab) -> Text { text_of(tab, ".share") }
pub fn badge(tab: BrowserTab) -> Text { text_of(tab, "#viewer .group-badge") }

// The large picture's caption, and whether it has these words in it.
pub fn caption(tab: BrowserTab) -> Text { text_of(tab, ".caption") }
pub fn says(tab: BrowserTab, text: Str) -> Bool { caption(tab).contains(text) }

// Whether it has the caption that closes a stack.
pub fn is_closing(tab: BrowserTab) -> Bool { says(tab, "Every grain is somewhere.") }

// The story of the grain or the group that's followed.
pub fn told(tab: BrowserTab) -> Text { text_of(tab, ".story p") }

fn text_of(tab: BrowserTab, selector: Str) -> Text {
  [text] = tab.texts(css(selector)) else panic("there should be just one")
  text
}
