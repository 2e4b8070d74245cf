# Quietly Past the Hives

Lead an elephant family to the river, between farms fenced with hanging beehives. You steer Zuri, the slow and heavy matriarch. The others follow her, cut inside every turn, and reach for any melon they can smell. At the river you get a map of the trip, with every footprint and every hive disturbed.

It's a web page that draws on a 2D canvas, written in Stet. Stet's pages are experimental, and this one has only been tried in Chromium.

    stet run --watch    # serves it at http://127.0.0.1:8080, and needs Node 22.15 or later
    stet prove          # proves the claims
    stet test           # runs the tests, of which the page's need Chromium
    stet release        # writes the site to site/dist

## Playing

| | |
|-|-|
| Steer | Press or drag on the ground, or hold the arrow keys or WASD |
| Rumble | Hold Space or the Rumble button. The family bunches up and ignores melons, at about half speed |
| Pause, start again, sound | Esc, R and M |

There are five nights laid out by hand, and uncharted farms that are new each time. A trip earns a star for disturbing no hive, one for taking no melon, and one for arriving by sunrise. The best trip on each of the five is kept in the browser: most stars first, and then the shortest time. You can zoom the map, pick out one elephant's tracks, or save it as a picture.

## The rules

**A nudge spreads only along connected wires, weakening at each post.** Its strength, up to 100, comes from the elephant's weight and speed, and it loses 15 at a post. A hive that feels 30 or more is disturbed, and its bees are out for five seconds.
- Proved: a nudge reaches another wire only across a post that it shares with a wire that feels it more, and is 15 weaker there. It crosses every post that it reaches, and never gets into a fence that isn't joined on. Each hive is sent what its own wire feels. A hive is never shaken harder than what it was sent, and once disturbed it stays counted.
- Only tested: which posts are shared when a fence is built, and which wire an elephant has touched.

**A startled calf heads for the nearest adult it can reach without crossing a fence.** "Nearest" is by walking distance, round the ends of fences if need be, and the calf chooses again at every step. Once it has been comforted, it keeps its nerve for a few seconds, so that it can get past the same bees.
- Proved: whatever the player does, a startled calf aims along a route that ends at an adult and has no leg that crosses a wire. No other adult has a shorter route among those that the search finds, and if an adult is in plain sight, the calf has somewhere to run.
- Proved: no step by any elephant crosses a wire. Each step is checked before it's taken.
- Only tested: that the search finds the shortest way round and measures it rightly, which is compared with a slow search over the same turning points. So are the test of whether two lines cross, which the proofs above rely on, and when a calf takes fright or calms down.

**The trip ends only when every member of the family is at the water.** The sunrise costs a star, and ends nothing. A trip can be given up, but then it has no map and no record.
- Proved: a trip has an outcome exactly when everyone is at the water, and nobody is dropped from the family on the way. The page's map and stars need that outcome. The stars for hives and melons are given exactly when none was disturbed or taken.
- Only tested: where the water is, the star for time, and that a scattered family can always be got there in the end.

**Also proved:** entering a trip in the records never lowers the stars for any night.

**Also only tested:** that followers cut corners and reach for melons, and what a rumble does. That each of the five nights can be walked for three stars, and that rumbling all the way is too slow. That a sample of uncharted farms can be passed quietly, though three stars aren't promised there. The controls, the figures that the page shows, and the hives and a run of footprints on the map are read back in Chromium. Nothing checks how the sound sounds.

## The code

Everything is in site/src.

- rules/ has no vars or views. Start with trip.stet, which moves the family on by one step. The three rules are in nudge.stet, refuge.stet and outcome.stet.
- art/ draws on the canvases. scene.stet is one frame, and chart.stet is the map.
- game.stet has the state, and the files beside it are the screens and the sound.

The page uses Stet's look, icons, dialog, tooltips, shortcuts and zoomable. It leaves out toasts, since a bad corner brings several messages in a second, and one line that replaces itself hides less of the lane. Keys that are held down don't go through shortcuts, which only hears a press. The list of walkers beside the map is a row of toggles with nothing to sort, so it isn't a data table.
