# Where the Sand Goes

Monks in Bhutan sweep up a finished sand mandala and pour it into a river. This page lets you follow the sand down a river that's drawn as a transit map, and it shows what mixing does. After a brief sweep, a stop holds only a torn wedge of the mandala. After a patient one, every stop holds a faint copy of the whole.

The pattern and the route are imagined, and the pattern has no sacred figures. The river is a toy, and not a model of real sediment.

## A first visit

The page is HTML and SVG, written in Stet. Stet's pages are experimental, and this one has only been tried in Chromium. With Stet and Node 22.15 or later, run this in the project's folder, and open http://127.0.0.1:8080.

    stet run --watch

1. The page opens on the Footbridge, 24 years after a sweep of 3 minutes. The large picture has that stop's 1,326 grains, drawn back where they first lay, and its caption begins "Only a torn wedge."
2. Press **Keep sweeping**, and wait about 7 seconds, until Sweeping reads "Patient, 60 min". The Footbridge has just as many grains, but its caption now begins "The whole mandala, faintly."
3. Press **Visit the smallest stop**. The Little Sandbar has only 605 grains, and it shows the whole too.
4. Press **Lay all pictures together**, and wait about 5 seconds, until the heading is "All Together". All 12,800 grains are back, and they make the original exactly.

From there you can touch any stop, move the three sliders, or press Play to let the years pass. To follow one grain, touch it in the large picture or in the mandala as it was laid, or tab to either and use the arrow keys. Choose Pinch or Handful to follow its neighbors too, and see where a petal went.

## How it works

Each dot is one of 12,800 grains, and a grain's *home* is where it was laid. The brushes swap the grains between spots on the board, in round strokes. The board is scooped up clockwise, and each stop gets one unbroken run of the pour, which is a wedge of the *swept* board. The river never looks at a grain's color or home, so whatever picture a stop holds comes from the mixing.

There are ten *places*: the nine stops, and the Travelers, who are the grains between stops. Each has a picture of its grains at their homes. When the pictures are laid together, they go onto a *stack* in *turns*. A pinch or a handful is a *group*.

To choose a picture's caption, the circle is cut into 36 *patches*. A *gap* is a point of the circle with no grain within a fifth of the radius.

Each of the page's rules is given once below, under either [What is proved](#what-is-proved) or [What is only tested](#what-is-only-tested).

## What is proved

These rules are proved for every sweep, strength of rain and week. The proofs cover what the rules work out, and not how the page uses it.

### The sand and the river

- Sweeping never loses, doubles or changes a grain, and never changes how many grains a place has.
- Every grain is in exactly one place's picture.
- All the pictures together hold exactly the grains that were laid, each with its first color and home.
- Every grain starts at the Pouring Steps, never moves upstream, and is at rest after 60 years. One that has settled below the steps stays there.
- No grain moves more than a fiftieth of the way between two stops in a week. A traveler is always past the steps, and short of the stop where it will settle.
- In heavier rain, a grain ends up at least as far downstream, and reaches the sea no later.
- Sand that's poured later ends up at least as far downstream, and each stop ends up with at least 750 grains.

### Which captions can be given

- A caption never says that a place has no sand when it has some.
- A stop is never called whole while its picture has a gap or an empty patch.
- A stop is called a wedge or ribbons only if it ends up with a gap, or with a patch that has under a fifth of an even share.
- Once a stop is called a wedge, ribbons or whole, that stands in every later week. Another sweep or rain can change it.
- Once all of a stop's sand has arrived, its caption never says "it's too soon to say".
- The list of captions that the page keeps room for leaves none out.

### Which pictures get a turn

- A picture gets a turn if it has 100 grains or more, and only then. The turns go from the Pouring Steps down to the Sea, and then to the Travelers.
- A skipped picture's grains come in with the next turn, or with the last if none follows. There's always a turn, and the last leaves no grain out.
- Every turn adds at least 100 grains to the stack, as long as the years and the rain stay as they are.

### Which grains are followed

The first three of these assume that no two grains have the same home.

- The arrow keys can reach every grain in a picture.
- A group is the followed grain and those laid nearest to it. Of two equally near, the higher comes first, and then the one further left.
- A group's numbers at the ten places add up to its size.
- The members that are counted at a place are just those in its picture.
- A group's story counts the stops that have members after 60 years. It picks the one with the most, or in a tie the furthest upstream, and knows whether it's a tie.

## What is only tested

No proof covers any of these rules. Each is tried at chosen settings, unless it says otherwise. The scripts in test/ run only with `stet test --scripts`.

### What the mixing does

These are tried for every sweep of the length that's named, in every strength of rain.

- After a brief sweep (up to 8 minutes), the Footbridge has only a torn wedge, in every week once there's enough sand to tell.
- After a patient one (45 minutes or more), every stop ends up with grains from all over the circle, and in no week is it called a wedge or ribbons. One below the steps is called whole by the time that it has 750 grains.
- After a patient one, each of the 12,800 handfuls ends up at all nine stops.
- After any sweep, a caption speaks for every scoop only if every stop ends up whole.

### What the page draws and says

- No two grains have the same home. That there are exactly 12,800, all inside the circle, is also checked whenever the page runs.
- The page passes the sliders, the keys and the chosen size to the rules, and draws what they work out, including where a traveler is on the map. Tests read back the dots, the counts and the wording of headings, captions and stories. They compare the drawings with the rules, and the full stack with the original, dot by dot.
- The controls work, including when one interrupts another.
- Sliding back in time retraces the same journeys, since the scene is worked out afresh from the three sliders.
- A stop is judged by all the grains that it will end up with, and its caption waits until enough have arrived to show that.
- The patches are equal and compact, and a wedge is told from ribbons. A whole may have one patch with under a fifth of an even share, if that has a tenth.
- The soft wash between the dots takes its colors from the shown picture's grains alone, at every place and in a stack.
- Travelers stay between the banks. That's tried in every strength of rain: on the page at one moment, and in the rules for every lane along the whole river.
- On a crowded river, each color shows about as much as it's there.
- Dots of each color can be seen in every drawing, and so can the wash, the river and a followed grain's rings. test/seen.py looks for them in screenshots.
- The only grains seen in a small picture are that place's own. A traveler that's passing under one is hidden, even if it's a member of the group, and still counts as a traveler. The followed grain's ring still shows there. test/seen_passing.py checks that in screenshots.

### Laying the pictures together

- If the years are passing, the press pauses them as Pause does, on the next notch. They stay paused, even when the pictures are taken apart, until Play or "Let the years pass" is pressed. The brushes aren't paused. So each turn adds its 100 grains or more, even if Play or the brushes were running.
- The turns are settled at each press, by the totals on the map once the years have come to rest, and never by a group's numbers. Play, "Let the years pass" and the sliders still work during the turns. They can shrink the stack, but don't change its turns.
- Turns are 450 ms apart, and the first comes at once. A skipped picture gets no pause or heading.
- The last turn is headed "All Together", and has the closing caption, even if it's the only one.

### Following a group

- A pinch is 100 grains and a handful is 400, taken from the whole mandala. Only another grain or another size changes the members.
- Choosing a pinch or a handful while nothing is followed picks a grain, even if that size was already chosen. Letting go keeps the size, and restores every drawing.
- The group's members stand out in every drawing, on a phone too. The other grains recede, but they and the wash still show. test/seen_group.py checks that in screenshots.
- Following a group changes no picture's sand, total, caption or wash.
- The followed grain's ring is finer in a group, and wider in a small picture, so that it doesn't hide the others.
- Each place, and the large picture, has a badge with its number of the group, which matches the grains that stand out there. A screen reader gets a place's number as its button's description.
- After any sweeping, the story adds how many stops the group would have ended up at unswept. It never says that the brushes spread or gathered the grains.

### The layout

The layout is tried in *19 windows*, from 320 by 300 pixels up, which include phones on their sides. *Touch* is an emulated touch screen.

- The page fits its window. A touched stop's picture and each control that's tabbed to are clear of the sliders, and no name or number on the map overlaps another. That's tried in the 19 windows, with a mouse.
- At 1380 by 860 and 1280 by 620, every button and the story are above the sliders with no scrolling. At 844 by 390 and 390 by 800, a touched stop's picture and its two buttons are in view, and stay put while a stack is laid. That's tried with a mouse and with touch.
- A change of words or numbers never moves the map, the large picture or a button up or down, however far the page is scrolled, and never makes anything spill out sideways. Touching a stop or tabbing may still scroll something into view. That's tried to within 2 pixels in the 19 windows, with a mouse and with touch, for every caption and label, each turn of a stack, a group and none, and short and long stories. It's also tried with touch at a dozen scroll positions, in four of the windows.
- To hold still, each heading, number, caption, story, label and setting has room for the longest that could take its place, so a short one leaves some blank. The browser measures that room in its own font. Whether the picture's two buttons share a row depends on the window, and not on what they say.
- Each slider's name and its setting are whole and at least 6 pixels apart, and neither runs into other words or into Play, which stays on the screen. Changing a setting never moves a track or changes its length. In a font that's too wide for the window, the setting takes a second line. That's tried with a mouse and with touch: for short and long settings in the 19 windows and at every width from 769 to 900, and for every setting at 320 and 769 wide.

### Fonts and speed

- The layout was tested in Liberation Sans and Liberation Serif. A phone's own font can't be known, and no real phone was tried. A wider font takes more lines, so less may be in view at once.
- test/wide_font.py also tries the sliders' words in DejaVu Sans and DejaVu Sans Mono, in the 19 windows. **It skips itself** on a machine that lacks fontconfig or either font, so a run can pass without it.
- Tried by hand with touch, the page also held still and fit the width in the wider DejaVu fonts.
- Measured by hand with no GPU, Play's busiest frames take about a twentieth longer with a handful than without.

## Working on it

    stet prove             # proves the claims
    stet test              # runs the tests, some of them in Chromium
    stet test --scripts    # also checks screenshots and wide fonts, with Python 3.10 or later
    stet release           # writes the site to site/dist

The code is in site/src, where a view's stylesheet has the same name as its file.

- The rules of the sand are in `mandala`, `sweep`, `river` and `pictures`. `likeness` and `gaps` judge a picture, `turns` decides which pictures get a turn, and `group` finds a followed grain's neighbors and where they go.
- The longer proofs are in `nothing_lost`, `verdicts_stand` and `group_adds_up`.
- The wording is in `words`, `headings`, `captions`, `suggestions` and `story`.
- The state is in `scene`, `looking` and `following`.
- The views start at `app`. `picker` chooses a grain, `marks` draws the rings, the spotlight and the badges, and `room` keeps room for words that change.
- Most tests are beside the file that they test. The layout's are in `in_view`, `holding_still` and `slider_words`. What the tests share is in site/src/helpers, and what the scripts share is in test/helpers.

## Stet's parts

The page uses the starter's look, with its segmented buttons for the three sizes, icons, and the browser's own sliders.

- It leaves widgets/tabs, since the stops are scattered over a map, and several are chosen at once in a stack.
- It leaves widgets/range_slider, which is for two thumbs.
- It leaves widgets/tooltips, since each stop already shows its name and count.
- It leaves extra/zoomable, since a faint picture is best seen whole, and a touch on it picks a grain.
