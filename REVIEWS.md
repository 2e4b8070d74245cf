# Reviews

## 2027-01-09, of b155980

Three bugs, all on a touch screen. Each was seen in a page test, and again in the served page in Chromium, in real time with emulated touch. No real phone was tried, and nobody listened to the sound. Positions are in pixels from the top left of a 390 by 800 screen.

### Bugs, worst first

**1. A double tap or a late tap on "Skip to the map" throws the map away.**
- Input: on The Wide Lane, hold right for 9.75 seconds, up for 6, and right until the button shows. Tap its middle, (338, 664), twice, a quarter of a second apart. Or wait, and tap there once just as the splashing ends, before the map has faded in.
- Right answer: the map of this trip. SPEC.md ends a trip with its map, and TICKET.md says that the button leads to "a map that can be saved". A double click with a mouse does stay on the map.
- What it did: the tap pressed "Next: Melon Row", and that night began. The record was kept, but the map, the tallies and the stars went unseen, and there's no way back to them. A double tap does the same at 360 by 780 and 768 by 1024, and at 390 by 844 it downloads the map unasked. Nine other sizes kept the map.

**2. After a stray touch on the ground, the finger that's steering is ignored.**
- Input: at the start of The Wide Lane, put a finger down at (330, 555). A second later, tap (285, 750) with another, which just misses Rumble. Keep the first finger down, and drag it to and fro at (330, 530) for eight seconds.
- Right answer: once the tap is over, Zuri follows the only finger on the screen. README.md says "Press or drag on the ground". Without the tap, she walks down the lane and disturbs no hive.
- What it did: she ignored the dragging for all eight seconds, walked into the fence where the tap had been, and disturbed 8 hives.

**3. Pause and Sound ignore a tap while the other thumb is down.**
- Input: set out, and hold a finger on the ground at (330, 555), or on Rumble. Tap Pause, or the sound's button, with another.
- Right answer: the game pauses, or goes silent, as it does with no other finger down. A thumb is down for much of a trip, and a phone has no Esc or M.
- What it did: nothing. There was no pause, the clock ran on, and the sound stayed on.

### For the owner to decide

README.md gives both of these as rules, but a player could feel cheated by them.
- **A skip can cost the star for time.** It counts as letting go, which can be slower than steering on. In 900 varied trips, two skips lost a star that steering on would have kept: one arrived at 0:49 and not 0:48 on The Wide Lane, and one at 1:08 and not 1:05 on Two Ways Round. A skip is more often a little faster than steering on, so it can also decide a record.
- **A calf doesn't always run to the adult who's really nearest,** since routes are measured 34 units wide of a post. In 90 hurried trips, a route 18 wide of the posts would have chosen another adult in 99 of 27,691 startled steps. At worst, the calf chose a walk of 109 over one of 81.

### Tried, with nothing found

- 240 wandering trips of two minutes or more, on every night, at 30, 60 and 144 steps a second. Nothing panicked, no farmer was held up, and no calf stayed startled for over six seconds. Every skip finished, within 33 seconds of the trip's time.
- In the 900 trips above, a skip always gave the stars that letting go did at 60 steps a second, though 26 of the times differed.
- 2,000 uncharted farms, each of which could be walked for four stars.
- Full storage, which warns and still shows the map. A record that's cut short, and one that another tab writes during a trip.
- Hiding the tab with Zuri in the river, a double click on Pause, Esc over a tooltip, Space with the focus on Sound, and Enter held on the skip. "Next" straight after "Save map". Ten minutes of blundering in the village.
