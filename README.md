# Quietly Past the Hives

Lead an elephant family to the river, between farms fenced with hanging beehives. You steer Zuri, the slow and heavy matriarch. The others follow her, cut inside every turn, and reach for any melon they can smell. At the river you get a map of the trip, with every footprint and every hive disturbed.

It's a web page that draws on a 2D canvas, written in Stet. Stet's pages are experimental, and this one has only been tried in Chromium.

    stet run --watch    # serves it at http://127.0.0.1:8080, and needs Node 22.15 or later
    stet prove          # proves the claims
    stet test           # runs the tests, of which the page's need Chromium
    stet test --scripts # also resets Chromium's graphics under the built site
    stet release        # writes the site to site/dist

## Playing

| | |
|-|-|
| Steer | Press or drag on the ground, or hold the arrow keys or WASD |
| Rumble | Hold Space or the Rumble button. The family bunches up and ignores melons, at about half speed |
| Pause, start again, sound | Esc, R and M. R gives up the trip at once, without asking. Where one of those is in the place of WASD, as R is in Colemak, it steers, and works as a command only in a pause |
| Skip to the map | Press K or the button, which shows whenever Zuri is at the water, even while the family splashes. K does nothing in a pause, on the title or on the map |

K, R and M go by their letters, so a keyboard layout that lacks one has only the button. M does nothing while the family splashes.

The newest finger on the ground steers. When it lifts, the newest one that's still down takes over at once, and when the last lifts, Zuri walks on to where it was. She rumbles while any finger is on Rumble. Each button of a trip or its pause acts once for a tap, whatever another finger is holding, and a pause lets go of everything. The buttons of the title and the map ignore a tap while another finger is down. Where the view follows Zuri, a finger that's held beyond her keeps drawing her that way.

The screens are the title, a trip, its pause and the map. For half a second after the map appears, or a button changes the screen, a click or tap does nothing. That goes for "Try again" too, and a click outside the pause counts as a button. Lifting a finger that went down on an earlier screen never presses anything. A press on the ground or Rumble that begins in that half second, and is still held when it ends, works from then on. Keys work at once.

There are five nights laid out by hand, and uncharted farms that are new each time they're chosen. A trip earns a star for disturbing no hive, one for taking no melon, one for arriving by sunrise, and one if nobody was seen. The best trip on each of the five is kept in the browser: most stars first, and then the shortest time. A record of three stars from before there were farmers counts as four, and other old records are as they were. You can zoom the map, pick out one elephant's tracks, or save it as a picture.

No panel, button or small map hides Zuri during a trip, or any of the family before the first move. The view slides up or down to keep her clear of them, and of the place where the news appears, even if that takes it past the edge of the land.

A phone that's held upright shows at least 400 units ahead of Zuri when she walks east, where the land goes that far. It zooms out for that as far as the land allows, and beyond that shows less of the family behind her. On a small screen the map's key is repeated as text, so that it can be read without zooming.

If the browser resets its graphics, everything is drawn as before within a second of their coming back, and the trip or its map is unchanged.

## The rules

Under each rule is what's proved and what's only tested. The proofs say nothing of a step that panics or never ends. Nor do they cover the page around the rules: the controls, the figures that it shows and the saving of records are only tested.

**A nudge spreads only along connected wires, weakening at each post.** Its strength, up to 100, comes from the elephant's weight and speed, and it loses 15 at a post. A hive that feels 30 or more is disturbed, and its bees are out for five seconds. An elephant nudges any wire that it comes up against, even if it was shoved there, unless that wire's bees are already roused. One that's walking also nudges the nearest wire that it touches, whenever a second and a half has passed since its last nudge. No other touch of a roused wire is a nudge.
- Proved: a nudge reaches another wire only across a post that it shares with a wire that feels it more, and is weaker there by a fixed amount. It crosses every post that it reaches. Wires that share a post really meet there, and no two posts stand in one spot.
- Proved, of every step of a trip: a hive is shaken harder only by a nudge that has spread to it from a wire that an elephant touched. So a farm that's joined to no other is left in peace until someone touches it. A disturbed hive stays counted, and bees come out of no other.
- Proved, of every step too: coming up against a wire, however lightly, sends its hive a nudge that's enough to bring out the bees, unless they're already roused. Walking along a wire sends each nudge that's due, at least to the hives that haven't yet had one as hard.
- Only tested: that walking along a wire nudges the same hives again. The distance from an elephant to a wire, which decides what it touches. The loss of 15, and the formula for strength. All the timing: that a nudge which is sent does arrive, how long the bees stay out, and the wait between nudges. That the lands' wires are joined wherever they meet is tested on the five nights and a sample of uncharted farms.

**A startled calf heads for the nearest adult it can reach without crossing a fence.** "Nearest" is by walking distance, round the ends of fences if need be, and the calf chooses again at every step. A route turns only at fixed points that keep 34 units from a post, and is measured that way, so an adult in plain sight can win over a closer one behind a post. Once a calf has been comforted, it keeps its nerve for 5.6 seconds against all bees and lanterns, even new ones, so that it can get past them.
- Proved, of every step of a trip: unless a calf is keeping its nerve, it's startled by bees that are near it, or by a lantern's light. It stays startled until it's beside an adult with no wire between them.
- Proved, of every step too: whatever the player does, a startled calf aims along a route that crosses no wire and ends at an adult. Of the routes that the search finds, one to each adult, it takes the shortest. The search finds one if any adult is in plain sight, or can be reached by way of the turning points.
- Checked before each step is taken, and so proved: no step by any elephant crosses a wire.
- Only tested: that the search's route to each adult is the shortest over the turning points, which is compared with a slow search. That there are enough turning points, which is compared with distances paced out on a grid. The test of whether two lines cross, which the proofs above rely on. How an elephant turns and speeds up toward its aim, and that a calf does get there. How near the bees have to be. That a calf keeps its nerve only after it's comforted, and for how long.

**Noise wakes the farmers, and no lantern is ever lit before 10 hives are disturbed.** Each homestead has one farmer, asleep at its middle, and every uncharted night has a homestead beside the way through. At 6 hives a dog barks, and the player is warned. At 10, every farmer lights a lantern. Once no bees have been out anywhere for 20 seconds, the lanterns go out and the farmers walk back. Any bees after that light them again, even from a hive that's already counted. A family that's left standing by a wire can go on nudging it, and so keep the lanterns lit. A pause stops the farmers, and each new try begins with them asleep. The news tells of the dog, each waking, who was seen and the lanterns going out, on a line of its own.
- Proved, of every trip: no lantern is lit while fewer than 10 hives are disturbed.
- Proved, of every step: the farmers act on what they hear. The warning comes when they hear of 6 hives, and the lanterns are lit at 10. After that, the lanterns are lit whenever they hear bees, go out after 20 seconds of hearing none, and stay out until they hear more.
- Only tested: that the farmers do hear of every disturbed hive, and hear bees just when some are out. That a quieter trip is walked just as it was before there were farmers, by the times and footprints of six trips from that version. That each homestead has its farmer, and each uncharted night its homestead. The pause, the new try, and what the news says.

**A farmer never leaves his homestead or crosses a wire.** His round runs 30 units inside his fence. He walks at 40 units a second, from wherever he is, to the point of it that's nearest to where Zuri stood when he lit his lantern, and then follows it clockwise. He nudges no wire and blocks nobody.
- Checked before each step is taken, and so proved: he's always at his homestead's middle or inside it, and no step of his crosses a wire.
- Only tested: that this check never holds him up, so that he does walk out, round and back. His speed, his direction and where his round lies. The test of whether a point is inside a field, and that each homestead's middle is.

**The fourth star is lost exactly when someone has stood in a lit lantern's light.** An elephant is seen when its middle is less than 150 units from a lit lantern, whatever wires are between them. Each time that it comes into the light, or the light comes to it, is one sighting. The light startles a calf just as bees do, even toward an adult who's in the light. Adults walk on, and being seen never ends a trip.
- Proved: a new trip has no sighting. After each step it has one exactly if it had one already, or an elephant is now less than 150 from a farmer whose lantern is lit. The star is given exactly when there's none.
- Only tested: how many sightings there are, and whose. That the pool of light is drawn to 150 units, and that lit lanterns show on the small map.

**The trip ends only when every member of the family is at the water.** The sunrise costs a star, and ends nothing. A trip can be given up, but then it has no map and no record.
- Proved: a trip has an outcome exactly when everyone is at the water, and nobody is dropped from the family on the way. The stars for hives and melons are given exactly when none is marked as disturbed or taken, and no step of a trip removes such a mark. The trip's clock counts every step, and the star for time is given exactly when it stopped by sunrise, for any trip of up to a million seconds.
- Only tested: where the water is, and that a scattered family can always be got there in the end. That a melon is marked when it's taken. That the fences stand too far from the river for a nudge to be still on its way, and so uncounted, when the trip ends. That the page stops the walk just when the trip is over, and shows that trip's outcome, is checked after each event of the page's tests.

**The player can skip to the map only while Zuri is at the water.** The rest of the trip is then walked at once, by the usual rules, as if the player had let go of everything, the rumble included. So the clock runs until the last of the family is in, and any hive, melon or sighting on their way counts. If Zuri's weight carries her back onto the bank, she wades in again. So a skip can be a little slower or faster than steering on, and can differ from waiting by a footprint. The trip is a finished one, with its stars, its tallies and its map, and it can take the night's record. A skip during the splashing only cuts that short. If someone still weren't in after five minutes, the skip would do nothing, and the trip would go on from where it was. No trip is known to need even one.
- Proved: the rest of a trip is walked at once only if Zuri is at the water. A skip loses none of the footprints, disturbed hives or taken melons that the trip had.
- Checked on every skip, and so proved: it ends the trip only if the whole family has got to the water.
- Only tested: that a skip does get everyone there, and gives the very trip that letting go and waiting would, at 30 steps a second. A screen that takes shorter steps can differ a little. When the page shows the button and heeds K, that the button takes a tap while the other thumb is down, and that it fits a phone. That a trip with no skip goes as it did before.

**At the river, the route is drawn with every footprint and every hive disturbed.** The map and its saved picture also show where each farmer walked with his lantern lit, and a sign for each sighting. Those hide no footprint or disturbed hive.
- Proved: however long a trip is, each stride that an elephant finishes leaves a footprint, which records where it stood and is never lost or moved. Drawing the finished map paints every footprint, and paints every disturbed hive in red. It draws a sign for every sighting.
- Only tested: that a foot lands beside the body, that there are no extra prints or red hives, that the page gets to the finished map, and that the paint shows. For that, a trip of 84 seconds through the village is played in Chromium. Every hive and every footprint is read back, with each elephant picked out in turn. So is the map with everyone's tracks, apart from prints that two elephants left in one spot. Hives and footprints are painted last, so in a crowded lane the signs for nudges, frights and sightings are easier to see with one elephant picked out. The farmers' walks and the sightings are read back after a rush through Two Ways Round.
- The saved picture's pixels aren't read back. It's tested to have the right size, and to be the same whenever it's saved.

**During a trip, the player can always see Zuri.**
- Proved: no panel that the page has measured covers any of the gap that's found for her.
- Only tested: that she's put in that gap, that the page measures every panel, and that the gap is tall enough. For that, she's found on the canvas at the start and in both western corners of every night, and at both ends of one river, on eight screens from 320 by 240 to 1280 by 720. A smaller window may have no room for her.

**A double click or tap on a button that changes the screen does just what a single one does,** if its second press comes within the half second.
- Only tested: after each such button, and when the map appears, every button of the new screen and the ground are pressed too soon, with a mouse and with a finger. So are presses that are held from one screen to the next.

**Also proved:** a trip's score counts its stars. Entering it in the records leaves that night's record at least as good as the trip. It never lowers the stars for any night, gives up a best time only for more stars or a shorter time, and changes no record that another night already has.

**Also only tested:** that followers cut corners and reach for melons, and what a rumble does. That each of the five nights can be walked for four stars, and that rumbling all the way is too slow. That a sample of uncharted farms can be walked for four stars too. That old records are converted, and only once. How far ahead a phone shows. Which finger steers, and that buttons take a tap while another finger is down, by emulated touch and never on a real phone. That every screen comes back, when Chromium's GPU process is restarted. Long, clumsy trips on every night are compared with a separate account of each hive, footprint and sighting, in rules/audit.tests. Nothing checks how the sound sounds.

## The code

Everything is in site/src, apart from the script in test/.

- rules/ has no vars or views. Start with trip.stet, which moves the family on by one step. The spec's three rules are in nudge.stet, refuge.stet and outcome.stet, and the claims on `Trip.advance` tie the first two to each step. They do the same for the farmers, who wake in watch.stet and walk in farmer.stet and round.stet. skip.stet takes those same steps to the end of a trip. camera.stet frames the land, and sight.stet moves that view clear of the panels.
- art/ draws on the canvases. scene.stet is one frame, and chart.stet is the map.
- game.stet has the state, and the files beside it are the screens and the sound. Every change of screen goes through its `enter`, and presses.stet stops the clicks that come too soon or too late for it. A button of a trip or its pause has to be a `ThumbButton`, to hear a second finger.

The page uses Stet's look, icons, dialog, tooltips, shortcuts and zoomable. It leaves out toasts, since a bad corner brings several messages in a second, and one panel that replaces itself hides less of the lane. Keys that are held down don't go through shortcuts, which only hears a press. The list of walkers beside the map is a row of toggles with nothing to sort, so it isn't a data table.
