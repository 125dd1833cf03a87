// Room for words that change, so that nothing round them moves. The browser measures it from unseen
// copies of the words, so it's right for any window and any font.

// This lays its children over each other, and is as large as the largest.
pub view Room(children: view()) {
  <span class="room">children()</span>
}

// This takes up as much room as `text` would, but can't be seen, heard, found or copied.
pub view Blank(text: Str, ...span) {
  <span class="blank" data-text={text} aria-hidden="true" ...></span>
}

// Shows `text`, with room for any of the `others` that might take its place.
pub view Steady(text: Str, others: List<Text>) {
  <Room>
    <span>{text}</span>
    for i, other in others key i { <Blank text={other}/> }
  </Room>
}
