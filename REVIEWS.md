# Reviews

## 2027-01-09, of b155980

Three bugs, all on a touch screen. Each was seen in a page test, and again in the served page in Chromium, in real time with emulated touch. No real phone was tried, and nobody listened to the sound. Positions are in pixels from the top left of a 390 by 800 screen.

### Bugs, worst first

**1. A double tap or a late tap on "Skip to the map" throws the map away.**
- Input: on The Wide Lane, hold right for 9.75 seconds, up for 6, and right until the button shows. Tap its middle, (338, 664), twice, a quarter of a second apart. Or wait, and tap there once just as the splashing ends, before the map has faded in.
- Right answer: the map of this trip. SPEC.md ends a trip with its map, and TICKET.md says that the button leads to "a map that can be saved". A double click with a mouse does stay on the map.
- What it did: the tap pressed "Next: Melon Row", and that night began. The record was kept, but the map, the tallies and the stars went unseen, and there's no way back to them. A double tap does the same at 360 by 780 and 768 by 1024, and at 390 by 844 it downloads the map unasked. Nine other sizes kept the map.

**2. After a stray touch on the ground, the finger that's steering is ignored.**
- Input: at the start of The Wide Lane, put a finger down at (330, 555). A second later, tap (285, 750) with another, which just misses Rumble. Keep the first finger down, and drag it to and fro at (330, 530) for eight seconds.
- Right answer: once the tap is over, Zuri follows the only finger on the screen. README.md says "Press or drag on the ground". Without the tap, she walks down the lane and disturbs no hive.
- What it did: she ignored the dragging for all eight seconds, walked into the fence where the tap had been, and disturbed 8 hives.

**3. Pause and Sound ignore a tap while the other thumb is down.**
- Input: set out, and hold a finger on the ground at (330, 555), or on Rumble. Tap Pause, or the sound's button, with another.
- Right answer: the game pauses, or goes silent, as it does with no other finger down. A thumb is down for much of a trip, and a phone has no Esc or M.
- What it did: nothing. There was no pause, the clock ran on, and the sound stayed on.

### For the owner to decide

README.md gives both of these as rules, but a player could feel cheated by them.
- **A skip can cost the star for time.** It counts as letting go, which can be slower than steering on. In 900 varied trips, two skips lost a star that steering on would have kept: one arrived at 0:49 and not 0:48 on The Wide Lane, and one at 1:08 and not 1:05 on Two Ways Round. A skip is more often a little faster than steering on, so it can also decide a record.
- **A calf doesn't always run to the adult who's really nearest,** since routes are measured 34 units wide of a post. In 90 hurried trips, a route 18 wide of the posts would have chosen another adult in 99 of 27,691 startled steps. At worst, the calf chose a walk of 109 over one of 81.

### Tried, with nothing found

- 240 wandering trips of two minutes or more, on every night, at 30, 60 and 144 steps a second. Nothing panicked, no farmer was held up, and no calf stayed startled for over six seconds. Every skip finished, within 33 seconds of the trip's time.
- In the 900 trips above, a skip always gave the stars that letting go did at 60 steps a second, though 26 of the times differed.
- 2,000 uncharted farms, each of which could be walked for four stars.
- Full storage, which warns and still shows the map. A record that's cut short, and one that another tab writes during a trip.
- Hiding the tab with Zuri in the river, a double click on Pause, Esc over a tooltip, Space with the focus on Sound, and Enter held on the skip. "Next" straight after "Save map". Ten minutes of blundering in the village.

## 2027-01-09, of bcb140b

This review looked where the one above didn't: at what the panels cover, the mouse, standing still, and trouble in the browser. It found four more bugs, each seen in the served page in Chromium. The code hasn't changed, so the three above still stand. No real phone was tried, and nobody listened to the sound. Positions are in pixels from the top left of the window.

### Bugs, worst first

**1. On an upright phone, the news hides the whole family.**
- Input: at 390 by 800, choose The Hairpins and press "Set out". Then hold right for 9.5 seconds, so that Zuri walks into the first fence.
- Right answer: the player can see Zuri and the lane that she's in. Nobody can steer her otherwise, and on a phone on its side, or at 768 by 1024, she's in plain view.
- What it did: the night began with all five elephants behind the panel that says "Press the ground to lead Zuri east". It covers their lane from y = 620 to 696, and stays until the first move, which has to be made blind. The same happens at 340 by 640, 360 by 640, 390 by 664 and 390 by 844. At the fence, the news of the nudge and the farmers covered Zuri again, just when she had to be steered off the wire.

**2. A double click on "Walk on" sends Zuri into a fence.**
- Input: at 1280 by 720, on The Wide Lane, hold right for 4 seconds, let go and press Esc. Double-click the middle of "Walk on", (486, 509), and touch nothing for eight seconds.
- Right answer: the trip goes on from where it was, since the player aimed at a button and not at the ground. After a single click, she comes to a stop and disturbs no hive.
- What it did: she turned and walked to where the button had been, and 8 hives were disturbed, which costs a star. A double click on "Set out", "Try again" or "Next" starts the night's clock in the same way, before the player has made a move. So does a double tap on the last two.

**3. After the browser resets its graphics, the ground is gone, even on a new try.**
- Input: in Chromium with accelerated canvases, set out on The Wide Lane, and make the GPU process restart. I used DevTools' `Browser.crashGpuProcess`, with SwiftShader as the GPU. A player would meet this when a graphics driver resets, or a phone reclaims the memory, but I tried neither. Press R, and walk to the river. Do it once more with the map showing.
- Right answer: once the browser has restored the canvases, the game is drawn as before. The small map is.
- What it did: the earth, fields and river went black, and each frame was painted over the last, until the screen was a yellow smear with no river to be seen. R didn't mend it. After the second reset, the map and the signs in its key were blank.

**4. M does nothing while the family splashes.**
- Input: on The Wide Lane, hold right for 9.75 seconds, up for 6 and right for 13. Press M when the news says "Everyone is at the water."
- Right answer: the sound is turned off. README.md gives M with no exception, and the sound's button, whose tooltip names M, works at that moment.
- What it did: the sound stayed on.

### For the owner to decide

- **Waiting doesn't always put the lanterns out.** On Two Ways Round, hold right for 2 seconds, up for 2 and right for 6, and let go. Zuri stands about 60 units from any wire, but Tumbo nudges one again and again, and the lanterns were still lit after five minutes. On Melon Row, holding right for 16 seconds does the same. So did 4% of some 6,000 short runs of keys that woke the farmers. It follows README.md's rules, and holding the rumble usually ends it, but the farmers' ticket offered waiting as a choice, and nothing tells the player to rumble.
- **K, R and M go by their letters, which some keyboards don't have.** With a Russian or a Greek layout, the key in M's place did nothing. K and R are matched in the same way. All three have buttons.

### Tried, with nothing found

- 5,760 ways of wading into the river, on every night, at every depth and right up to its north and south ends. Whenever Zuri stayed in the water, the trip ended within 25 seconds.
- The walks of the ticket's cases 2 and 4, in the page at 60 and 144 frames a second. Both gave the stars, hives and time that the ticket does.
- A skip with 15 seconds of a clumsy trip left, and the processor slowed six times. The map was up in 0.4 seconds.
- Storage that the browser refuses altogether, which warns and still plays. Caps Lock, AZERTY's M, and an arrow that's held down until the map shows. The map at six sizes, from 320 by 568 to 1101 by 600.
