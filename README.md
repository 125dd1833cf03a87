# Where the Sand Goes

Follow a swept sand mandala down a river drawn as a transit map, and find a faint copy of the whole at every stop. The pattern and the route are imagined, and the pattern has no sacred figures. The river is a toy, and not a model of real sediment.

- **Slide** to set how long the brushes sweep, how heavy the rains are and how many years have passed, or press Play.
- **Touch a stop** to see its grains drawn back where they first lay. The dots are the grains. The soft wash between them takes its colors from those grains alone.
- **Lay all pictures together** to get the original back.
- **Touch a grain** to follow it.

It's HTML and SVG, written in Stet. Stet's pages are experimental, and this one has only been tried in Chromium.

    stet run --watch    # serves it, with Node 22.15 or later
    stet prove          # proves the claims
    stet test           # runs the tests, some of them in Chromium
    stet release        # writes the site to site/dist

## How it works

There are 12,800 grains. The brushes swap them between spots on the board, in round strokes. The board is scooped up clockwise, and the stops fill in turn, so each gets one wedge of the *swept* board. The river never looks at a grain's color or home, so whatever picture a stop holds comes from the mixing.

In site/src, the rules are in `mandala`, `sweep`, `river` and `pictures`, and the main proof is in `nothing_lost`. `likeness` measures a picture to choose its caption. The state is in `scene`, `looking` and `following`, and the views start at `app`.

## The rules

**Proved,** for every sweep, strength of rain and week:

- Sweeping never loses, doubles or changes a grain.
- Every grain is in exactly one picture: a stop's, or the travelers'.
- All the pictures together hold exactly the grains that were laid, each with its first color and home.
- Sweeping never changes how many grains a place has.
- Every grain starts at the Pouring Steps, never moves upstream, and is at rest after 60 years. One that has settled below the steps stays there.
- In heavier rain, a grain ends up at least as far downstream.

**Only tested:**

- After a brief sweep (up to 8 minutes), the footbridge has only a torn wedge. After a patient one (45 minutes or more), every stop ends up with grains from all over the circle. Both are tried for every such sweep in every strength of rain.
- Sliding back in time retraces the same journeys. The scene is worked out afresh from the three sliders, and page tests compare the drawings before and after.
- The page draws what the rules work out. Page tests read back the dots, counts and captions, and compare the full stack with the original dot by dot.
- No two grains have the same home, and travelers stay between the banks.
- The controls work, including when one interrupts another, and the page fits windows from 320 pixels wide.

## Stet's parts

The page uses the starter's look, icons, and the browser's own sliders. It leaves these:

- widgets/tabs, since the stops are scattered over a map, and several are chosen at once in a stack.
- widgets/range_slider, which is for two thumbs.
- widgets/tooltips, since each stop already shows its name and count.
- extra/zoomable, since a faint picture is best seen whole, and a touch on it picks a grain.
