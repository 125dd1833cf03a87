# Reviews

## 2027-01-08, at d8e5f43

**No bug found.** I tried the built page in Chromium, in real time, with a mouse, keys and emulated touch. No other browser, real phone or screen reader was tried.

- **The proved rules,** at 250 random and extreme settings, against a separate model. The ten pictures made the original, and a group's members, numbers and story were right. Sliding away and back restored every drawing.
- **The river,** at every notch of Years in every rain. The totals added up, no stop below the steps lost sand, and heavier rain never left the Sea with less.
- **The captions,** for every stop and sweep in Mist, Steady and Monsoon at 60 years, against each picture's widest gap.
- **The turns,** in the ticket's cases 1 to 4 and 6, and at every notch where a place has 99 or 100 grains. I checked case 7 in a screenshot.
- **Interruptions:** Play, "Keep sweeping" and a stack at once, a slider held during Play, a drag that ends where it began, a canceled touch, Back and reload. Also the arrow keys in an empty picture, and across gaps.
- **Layout,** in 299 windows from 280 by 280 to 3840 by 1366, and a look at large text and forced colors.

### For the owner to decide

Both fall in gaps that README.md names, so I don't count them as bugs.

1. **Should laying the pictures together pause Play?** While the years pass, the stack can stand still or shrink.
   - In Mist at 56 years, press Play and then "Lay all pictures together". The travelers land before their turn. "+ Sea" already has all 12,800 grains, and "All Together" adds none.
   - In Steady rain at 5 years, do the same. "Pouring Steps" starts with about 9,600 grains, and "+ Footbridge" ends with about 7,600, under the caption that each picture fills gaps.
2. **Is it all right that more sweeping can take back "The whole mandala"?** In Mist at 60 years, the Pouring Steps are called whole after 33 minutes, ribbons with "still gaps" after 34, and whole after 35. Their widest gap is the same at 33 and 34, about 0.13 of the radius. A caption is held steady only as the years pass.
