# Where the Sand Goes

Follow a swept sand mandala down a river drawn as a transit map, and find a faint copy of the whole at every stop. The pattern and the route are imagined, and the pattern has no sacred figures. The river is a toy, and not a model of real sediment.

- **Slide** to set how long the brushes sweep, how heavy the rains are and how many years have passed, or press Play.
- **Touch a stop** to see its grains drawn back where they first lay. The dots are the grains. The soft wash between them takes its colors from those grains alone.
- **Lay all pictures together** to get the original back.
- **Touch a grain** to follow it, in the large picture or the mandala as it was laid. Or tab to either, and use the arrow keys.
- **Choose a pinch or a handful** to follow its neighbors too, and see where a petal went.

It's HTML and SVG, written in Stet. Stet's pages are experimental, and this one has only been tried in Chromium.

    stet run --watch       # serves it, with Node 22.15 or later
    stet prove             # proves the claims
    stet test              # runs the tests, some of them in Chromium
    stet test --scripts    # also checks screenshots and wide fonts, with Python 3.10 or later
    stet release           # writes the site to site/dist

## How it works

There are 12,800 grains. The brushes swap them between spots on the board, in round strokes. The board is scooped up clockwise, and each stop gets one unbroken run of the pour, which is a wedge of the *swept* board. The river never looks at a grain's color or home, so whatever picture a stop holds comes from the mixing.

In site/src, the rules are in `mandala`, `sweep`, `river` and `pictures`, and the main proof is in `nothing_lost`. `likeness` and `gaps` choose a stop's caption, from all the grains that it will end up with. The caption waits until enough have arrived to show that. `group` finds a followed grain's neighbors and where they go, and `group_adds_up` has its proofs. `turns` decides which pictures get a turn when they're laid together. The state is in `scene`, `looking` and `following`, and the views start at `app`. `room` keeps room for words that change.

## Laying the pictures together

- If the years are passing, the press pauses them as Pause does, on the next notch. They stay paused, even when the pictures are taken apart, until Play or "Let the years pass" is pressed. Those and the sliders still work during the turns, and can then shrink the stack.
- The pictures are laid from the Pouring Steps down to the Sea, and then the Travelers'. Turns are 450 ms apart, and the first comes at once.
- A picture with fewer than 100 grains gets no turn, pause or heading. That goes by the totals on the map at each press, once the years have come to rest, whatever the sliders or Play do next, and never by a group's numbers.
- The last turn is headed "All Together", and has the closing caption, even if it's the only one.
- A skipped picture's grains aren't left out. They come in with the next turn, or with the last if none follows, so "All Together" always has all 12,800.

## Following a group

- A pinch is 100 grains and a handful is 400: the followed grain, and those laid nearest to it in the whole mandala. Of two equally near, the higher comes first, and then the one further left. Only another grain or another size changes the members.
- Choosing a pinch or a handful while nothing is followed picks a grain, even if that size was already chosen. Letting go keeps the size.
- The group stands out in every drawing, and the other grains recede. Totals, captions and the wash still describe all the sand.
- The only grains seen in a small picture are that place's own. A member that's passing under one is hidden, like any other traveler, and still counts as a traveler. The followed grain's ring still shows there.
- The followed grain's ring is finer in a group, and wider in a small picture, so that it doesn't hide the others.
- Each place, and the large picture, has a badge with its number of the group. A screen reader gets a place's number as its button's description.
- The story tells how many stops the group ends up at, and which gets the most. In a tie it names the one furthest upstream. After any sweeping it adds how many stops that would be unswept, and never says that the brushes spread or gathered them.

## Holding still

- A change of words or numbers never moves the map, the large picture or a button up or down, however far the page is scrolled, and never makes the page too wide. Touching a stop or tabbing may still scroll something into view.
- So each heading, number, caption, story and label has room for the longest that could take its place, and a short one leaves some blank. The browser measures that room in its own font. Whether the picture's two buttons share a row depends on the window, and not on what they say.

## The sliders' words

- Each slider's name and its setting are whole, and at least 6 pixels apart. Neither runs into other words, or into Play.
- A setting has room for all that it can say, so changing it never moves a track or changes its length. In a font that's too wide for the window, the setting takes a second line.

## The rules

**Proved,** for every sweep, strength of rain and week.

The sand and the river:

- Sweeping never loses, doubles or changes a grain, and never changes how many grains a place has.
- Every grain is in exactly one picture: a stop's, or the travelers'.
- All the pictures together hold exactly the grains that were laid, each with its first color and home. Its home is where it was laid.
- Every grain starts at the Pouring Steps, never moves upstream, and is at rest after 60 years. One that has settled below the steps stays there.
- No grain moves more than a fiftieth of the way between two stops in a week. A traveler is always past the steps, and short of the stop where it will settle.
- In heavier rain, a grain ends up at least as far downstream, and reaches the sea no later.
- Sand that's poured later ends up at least as far downstream, and each stop ends up with at least 750 grains.

Laying the pictures together:

- A picture gets a turn if it has 100 grains or more, and only then. The turns come in order.
- There's always a turn, and the last leaves no grain out.
- Every turn adds at least 100 grains to the stack, as long as the years and the rain stay as they are. That the press pauses the years is only tested.

The captions. To judge a picture, the circle is cut into 36 patches. A *gap* is a point of the circle with no grain within a fifth of the radius.

- A caption never says that a place has no sand when it has some.
- A stop is never called whole while its picture has a gap or an empty patch.
- A stop is called a wedge or ribbons only if it ends up with a gap, or with a patch that has under a fifth of an even share.
- Once a stop is called a wedge, ribbons or whole, that stands in every later week. Another sweep or rain can change it.
- Once all of a stop's sand has arrived, its caption never says "it's too soon to say".
- The list of captions that the page keeps room for leaves none out. The room itself is only tested.

Following grains. The first three rest on no two grains having the same home, which is only tested.

- The arrow keys can reach every grain in a picture.
- A group is the followed grain and those laid nearest to it. Of two equally near, the higher comes first, and then the one further left.
- A group's numbers at the nine stops and among the travelers add up to its size.
- The members that are counted at a place are just those in its picture.
- A group's story counts the stops that have members after 60 years. It picks the one with the most, or in a tie the furthest upstream, and knows whether it's a tie.

**Where the proofs stop.** They cover what the rules work out, and not how the page uses it. These are only tested:

- Passing the sliders, the keys and the chosen size to the rules, and the unswept board for a story's comparison.
- Everything that's drawn, including where a traveler is on the map.
- The timing of the turns, and the wording of headings, captions and stories.
- That the brushes mix the sand, that the patches are equal and compact, and what tells a wedge from ribbons.

**Only tested,** for every sweep of the length named, in every strength of rain:

- After a brief sweep (up to 8 minutes), the footbridge has only a torn wedge, in every week once there's enough sand to tell.
- After a patient one (45 minutes or more), every stop ends up with grains from all over the circle, and in no week is it called a wedge or ribbons. One below the steps is called whole by the time that it has 750 grains.
- After a patient one, each of the 12,800 handfuls ends up at all nine stops.
- After any sweep, a caption speaks for every scoop only if every stop ends up whole.

**Only tested,** at chosen settings:

- The page draws what the rules work out. Page tests read back the dots, counts and captions, and compare the drawings with the rules, and the full stack with the original, dot by dot.
- Sliding back in time retraces the same journeys. The scene is worked out afresh from the three sliders, and page tests compare the drawings before and after.
- The turns are settled at the press, come 450 ms apart, and have the right headings and captions. Each adds at least 100 grains, even if Play or the brushes were running.
- The wash is made from the shown picture's grains alone, at every place and in a stack.
- Following a group changes no picture's sand, total, caption or wash. The grains that stand out are its members, and match the badges. Letting go restores every drawing.
- Travelers stay between the banks. That's tried in every strength of rain: on the page at one moment, and in the rules for every lane along the whole river.
- On a crowded river, each color shows about as much as it's there.
- Dots of each color can be seen in every drawing, and so can the wash, the river and a followed grain's rings. test/seen.py looks for them in screenshots, so plain `stet test` doesn't check this.
- A handful is bright, on a phone too, and the other grains and the wash still show. test/seen_group.py checks that in screenshots.
- No traveler shows through a stop's small picture, and the followed grain's ring does. test/seen_passing.py checks that in screenshots.
- A whole may have one patch with under a fifth of an even share, if that has a tenth.
- No two grains have the same home.
- The controls work, including when one interrupts another.
- The page fits, and a touched stop's picture and each control that's tabbed to are clear of the sliders, in 19 windows from 320 by 300 pixels up. They include phones on their sides. In all of them, no name or number on the map overlaps another.
- Nothing moves up or down by more than 2 pixels, and nothing spills out sideways, in those 19 windows, with a mouse and with an emulated touch screen. That's tried with every caption and label, each turn of a stack, a group and none, and short and long stories. It's also tried with touch at a dozen scroll positions, in four of the windows.
- The sliders' words are whole and apart, Play is on the screen and no track moves, with a mouse and with touch. That's tried with short and long settings in those 19 windows and at every width from 769 to 900, and with every setting at 320 and 769 wide.
- With a mouse or touch, at 1380 by 860 and 1280 by 620, every button and the story are above the sliders with no scrolling. At 844 by 390 and 390 by 800, a touched stop's picture and its two buttons are in view, and stay put while a stack is laid.

**Fonts.** The layout was tested in Liberation Sans and Liberation Serif. test/wide_font.py also tries the sliders' words in DejaVu Sans and DejaVu Sans Mono, in the 19 windows. By hand, the page also held still and fit the width in the wider DejaVu fonts, with touch. A phone's own font can't be known, and no real phone was tried. A wider font takes more lines, so less may be in view at once.

**Measured by hand:** with no GPU, Play's busiest frames take about a twentieth longer with a handful than without.

**Checked as the page runs:** the mandala is laid with exactly 12,800 grains, all inside the circle.

## Stet's parts

The page uses the starter's look, with its segmented buttons for the three sizes, icons, and the browser's own sliders. It leaves these:

- widgets/tabs, since the stops are scattered over a map, and several are chosen at once in a stack.
- widgets/range_slider, which is for two thumbs.
- widgets/tooltips, since each stop already shows its name and count.
- extra/zoomable, since a faint picture is best seen whole, and a touch on it picks a grain.
