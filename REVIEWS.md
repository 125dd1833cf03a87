# Reviews

## 2027-01-08, at d8e5f43

**No bug found.** I tried the built page in Chromium, in real time, with a mouse, keys and emulated touch. No other browser, real phone or screen reader was tried.

- **The proved rules,** at 250 random and extreme settings, against a separate model. The ten pictures made the original, and a group's members, numbers and story were right. Sliding away and back restored every drawing.
- **The river,** at every notch of Years in every rain. The totals added up, no stop below the steps lost sand, and heavier rain never left the Sea with less.
- **The captions,** for every stop and sweep in Mist, Steady and Monsoon at 60 years, against each picture's widest gap.
- **The turns,** in the ticket's cases 1 to 4 and 6, and at every notch where a place has 99 or 100 grains. I checked case 7 in a screenshot.
- **Interruptions:** Play, "Keep sweeping" and a stack at once, a slider held during Play, a drag that ends where it began, a canceled touch, Back and reload. Also the arrow keys in an empty picture, and across gaps.
- **Layout,** in 299 windows from 280 by 280 to 3840 by 1366, and a look at large text and forced colors.

### For the owner to decide

Both fall in gaps that README.md names, so I don't count them as bugs.

1. **Should laying the pictures together pause Play?** While the years pass, the stack can stand still or shrink.
   - In Mist at 56 years, press Play and then "Lay all pictures together". The travelers land before their turn. "+ Sea" already has all 12,800 grains, and "All Together" adds none.
   - In Steady rain at 5 years, do the same. "Pouring Steps" starts with about 9,600 grains, and "+ Footbridge" ends with about 7,600, under the caption that each picture fills gaps.
2. **Is it all right that more sweeping can take back "The whole mandala"?** In Mist at 60 years, the Pouring Steps are called whole after 33 minutes, ribbons with "still gaps" after 34, and whole after 35. Their widest gap is the same at 33 and 34, about 0.13 of the radius. A caption is held steady only as the years pass.

## 2027-01-08, at 843a904

**Two small bugs, both in the layout on a touch screen.** I found no wrong grain, number or story. I tried the released page in Chromium. No other browser, real phone or screen reader was tried.

- **The layout as a touch device gets it,** with the longest captions, a group and a stack.
- **Aim:** points all over each stop's picture, name and numbers in six windows, and touches on single grains, including one while zoomed in.
- **Four grains' stories** against their rings, at every notch of Years. Also the ticket's case 5.
- **Play** after a click, a key, a drag, a long press or a swipe on Years, and a tab that's frozen during Play and a stack. Also Back with no page cache, and the accessibility tree.
- **Four whole runs of Play.** Memory stayed near 8 MB, and a handful cost about 4% of the frames.

### Bugs

To see these, emulate a phone with touch, so that `(pointer: coarse)` matches. Neither shows in a window of the same size with a mouse. The font was Liberation Sans, and a phone's own may shift the widths.

1. **The buttons jump, and go partly under the sliders, while a stack is laid.**
   - Input: at 390 by 800, choose Pinch, slide to 60 years, touch the Sea, and then "Lay all pictures together".
   - Right: README.md says that at this size the two buttons "are in view, and stay put while a stack is laid".
   - Seen: at "+ Mangroves", both drop 23 pixels, and the sliders cover their lowest 6. At "All Together" they jump back. A handful does the same. At 375 by 667 and 360 by 740, they jump up 23 pixels at "All Together".
2. **On the narrowest phone, a handful makes the page too wide.**
   - Input: at 320 by 640, choose Handful, and then "Lay all pictures together".
   - Right: README.md says that the page fits from 320 by 300 up.
   - Seen: the badge "400 of the handful" runs off the right edge, the page is 326 pixels wide, and the foot of Play is cut off. Other three-digit numbers of the handful widen it too. At 340 wide it fits.

### For the owner to decide

No rule covers this, so I don't count it as a bug.

1. **Should the page hold still when the story changes length?** At 390 by 800, scroll to the foot, where the three sizes are. In the large picture, touch the jade grain at (339, -678). It's followed, and the whole page slides down 23 pixels, which is a quarter of the picture's radius. A second touch in the same place lands on bare slate and lets the grain go, and the page slides back. With a mouse it's 20 pixels. With a pinch, sliding Sweeping between 0 and 1 moves the page too.
