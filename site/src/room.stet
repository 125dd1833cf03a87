// Room for words that change, so that nothing round them moves. The browser measures it from unseen
// copies of the words, so it's right for any window and any font.

// This lays its children over each other, and is as large as the largest. Where it's squeezed, a
// long word spills out of it, unless it `holds_whole_words`.
pub view Room(children: view(), holds_whole_words: Bool = false) {
  <span class="room" class.whole-words={holds_whole_words}>children()</span>
}

// This takes up as much room as `text` would, but can't be seen, heard, found or copied.
pub view Blank(text: Str, ...span) {
  <span class="blank" data-text={text} aria-hidden="true" ...></span>
}

// Shows `text`, with room for any of the `others` that might take its place.
pub view Steady(text: Str, others: List<Text>, holds_whole_words: Bool = false) {
  <Room holds_whole_words={holds_whole_words}>
    <span>{text}</span>
    for i, other in others key i { <Blank text={other}/> }
  </Room>
}
