/* Words that don't fill their room go by the `align-items` of whatever it's in. */
.room { display: grid; grid-template-columns: minmax(0, auto); align-items: inherit }
.room.whole-words { grid-template-columns: auto }
.room > :global(*) { grid-area: 1 / 1 }

/* They can move inside it, and the browser mustn't scroll the page to keep up with them. */
.room { overflow-anchor: none }

.blank { visibility: hidden }
.blank::before { content: attr(data-text) }
