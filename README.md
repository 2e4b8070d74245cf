# Quietly Past the Hives

In this game you lead an elephant family to the river by night, between farms that are fenced with hanging beehives. You steer Zuri, the slow and heavy matriarch. The others follow her, cut inside every turn, and reach for any melon they can smell. One nudge to a wire sets a whole row of hives swinging, the bees startle the calves, and too much noise brings out the farmers with their lanterns.

A trip can earn four stars. There's one for disturbing no hive, one for taking no melon, one for arriving by sunrise, and one if nobody was seen. At the river you get a map of the trip, with every footprint and every hive disturbed.

## Starting it

The game is a web page that draws on a 2D canvas, written in Stet. You need Stet, and Node 22.15 or later. Run this in the project's folder, and open http://127.0.0.1:8080.

    stet run --watch

Stet's pages are experimental, and this one has only been tried in Chromium. `stet release` writes the site to site/dist, ready for a host.

## Your first night

The Wide Lane is chosen already, so press "Set out". The clock shows 0:48 to sunrise, and waits for your first move. Hold one arrow key at a time.

1. Hold the right arrow, and Zuri walks east along the lane.
2. Change to the up arrow as soon as the clock shows 0:39. That's a wide turn, which keeps the calves off the corner.
3. Change back to the right arrow as soon as it shows 0:33, and hold that until everyone is in the river.

The map is headed "Not a bee stirred.", with four stars and an arrival at 0:32. Now press "Try again", and make both turns a second sooner. The family cuts the corner, and the map shows the hives that they disturbed in red.

| To | Do this |
|-|-|
| Steer | Press or drag on the ground, or hold the arrow keys or WASD. |
| Rumble | Hold Space or the Rumble button. The family bunches up and ignores melons, but walks at about half speed. |
| Pause | Press Esc. |
| Start again | Press R. It gives up the trip at once, without asking. |
| Turn the sound off or on | Press M. |
| Skip to the map | Press K or the button, once Zuri is at the water. |

After the first night you'll need to rumble through the turns. Five nights are laid out by hand, and the uncharted farms are new each time they're chosen. You can zoom the map, pick out one elephant's tracks, or save it as a picture.

## What's proved, and what's only tested

    stet prove            # proves the claims
    stet test             # runs the tests, of which the page's need Chromium
    stet test --scripts   # also resets Chromium's graphics under the built site

A proof holds for every input, but says nothing of a step that panics or never ends. The proofs cover the rules and not the page around them, so the controls, the figures on the screen and the saving of records are only tested. Touch is tested by emulation, and never on a real phone. Nothing checks how the sound sounds.

### Proved

- **Nudges.** A nudge crosses every post that it reaches, loses a fixed amount there, and gets to another wire in no other way. Wires that share a post really meet, and no two posts stand in one spot. A hive is shaken harder only by a nudge from a wire that an elephant touched, so a farm that's joined to no other is left in peace until someone touches it. Coming up against a wire, however lightly, sends enough to bring out its bees, unless they're already roused. Walking along one sends each nudge that's due, at least to the hives that haven't had one as hard. A disturbed hive stays counted, and bees come out of no other.
- **Calves.** Bees nearby or a lantern's light startle a calf, unless it's keeping its nerve. It stays startled until it's beside an adult with no wire between them. Whatever the player does, it aims along the shortest of the routes that the search finds to the adults, and that route crosses no wire. The search finds one if an adult is in plain sight, or can be reached by way of the turning points.
- **Farmers.** No lantern is lit while fewer than 10 hives are disturbed. The farmers act on what they hear, at the counts and times that are given below. A trip has a sighting exactly when an elephant has ended a step less than 150 units from a lit lantern.
- **The end of a trip.** A trip has an outcome exactly when everyone is at the water, and nobody is dropped from the family on the way. The stars for hives, melons and being seen are each given exactly when none has been noted, and no step takes such a note back. The clock counts every step, and the star for time is given exactly when it stopped by sunrise, for any trip of up to a million seconds.
- **Skipping.** The rest of a trip is walked at once only if Zuri is at the water, and that loses none of its footprints, disturbed hives or taken melons.
- **The map.** Each finished stride leaves a footprint, which records where the elephant stood and is never lost or moved. Drawing the finished map paints every footprint, every disturbed hive in red, and a sign for every sighting.
- **Records.** A score counts its trip's stars, and entering it leaves that night's record at least as good. That never lowers any night's stars or changes another night's record, and it gives up a best time only for more stars or a shorter time.
- **The view.** No panel that the page has measured covers the gap that's found for Zuri.

Three more rules are proved only because the code checks them on every call. No elephant's step crosses a wire. A farmer stays at his homestead's middle or inside it, and crosses no wire. A skip ends a trip only if the whole family has got to the water.

### Only tested

Every other rule on this page is only tested. These are the ones that could be mistaken for proved.

- **Geometry.** The proofs rely on tested code to say whether two lines cross, how far an elephant is from a wire, whether a point is in a field, and where the water is.
- **Nudges.** Tests check a nudge's strength, the loss of 15 and all the timing, including that a nudge arrives and that rubbing nudges the same hives again. They also check that the lands' wires are joined wherever they meet, and stand too far from the river for a nudge to be uncounted when a trip ends.
- **The family.** Tests check how elephants turn, cut corners, reach for melons and heed a rumble, and that a taken melon is noted. They check how near bees must be, when a calf keeps its nerve, that it gets to its adult, and that a scattered family can be got to the river. Routes are compared with a slow search, and with distances that are paced out on a grid.
- **Farmers.** Tests check that they hear every hive and all the bees, that the check on their steps never holds them up, and where and how fast they walk. They check how many sightings there are, and whose. Six trips from before there were farmers show that a quieter trip is walked just as it was.
- **Skipping.** Tests check that a skip gets everyone there, and gives the very trip that letting go and waiting would at 30 steps a second.
- **The map.** Tests check that a foot lands beside the body, and that there are no extra prints or red hives. They play two long trips in Chromium and read back the hives, farmers' walks, sightings and footprints, apart from prints that two elephants left in one spot. The saved picture's pixels aren't read back, but it has the right size and is the same whenever it's saved.
- **The page.** After each event, the tests check that the walk has stopped just when the trip is over, and that the outcome is that trip's. They find Zuri on the canvas at the start and in the western corners of every night, and at both ends of one river, on eight screens from 320 by 240 to 1280 by 720. A smaller window may have no room for her.
- **The nights.** Each of the five, and a sample of uncharted farms, can be walked for four stars, and rumbling all the way is too slow. Long, clumsy trips on every night are compared with a separate account of each hive, footprint and sighting.

## The fine print

### Hives

A nudge spreads only along connected wires. Its strength, up to 100, comes from the elephant's weight and speed, and it loses 15 at each post. A hive that feels 30 or more is disturbed, and its bees are out for five seconds.

An elephant nudges any wire that it comes up against, even if it was shoved there, unless that wire's bees are already roused. One that's walking also nudges the nearest wire that it touches, whenever a second and a half has passed since its last nudge. No other touch is a nudge.

### Calves

Bees or a lantern's light startle a calf, and it heads for the nearest adult that it can reach without crossing a fence, even one who's in the light. It chooses again at every step, by walking distance. A route turns only at fixed points that keep 34 units from a post, so an adult in plain sight can win over a closer one behind a post. Once a calf has been comforted, it keeps its nerve for 5.6 seconds against all bees and lanterns, even new ones.

### Farmers

Each homestead has one farmer, asleep at its middle, and every uncharted night has a homestead beside the way through. When 6 hives are disturbed, a dog barks as a warning. At 10, every farmer lights a lantern. Once no bees have been out anywhere for 20 seconds, the lanterns go out and the farmers walk back. Any bees after that light them again, even from a hive that's already counted. A family that's left standing by a wire can go on nudging it, and so keep them lit. A pause stops the farmers, and each new try begins with them asleep.

A farmer's round runs 30 units inside his fence. He walks at 40 units a second, from wherever he is to the point of it that's nearest to where Zuri stood when he lit his lantern, and then follows it clockwise. He never leaves his homestead, nudges no wire and blocks nobody.

An elephant is seen when its middle is less than 150 units from a lit lantern, whatever wires are between them. The pool of light is drawn to that size, and shows on the small map. Each time that an elephant comes into the light, or the light comes to it, is one sighting. Adults who are seen walk on. The news tells of the dog, each waking, who was seen and the lanterns going out, on a line of its own.

### Ending a trip

A trip ends only when every member of the family is at the water. The sunrise and being seen each cost a star, and end nothing. A trip that's given up has no map and no record.

You can skip to the map whenever Zuri is at the water, and the button shows just then. K does nothing in a pause, on the title or on the map. The rest of the trip is walked at once by the usual rules, as if you had let go of everything, including the rumble. The clock runs until the last one is in, any hive, melon or sighting on the way counts, and Zuri wades in again if her weight carries her onto the bank. So a skip can be a little slower or faster than steering on, and can differ a little from waiting. It finishes the trip like any other, and can take the record. While the family splashes, a skip only cuts that short. If someone still weren't in after five minutes, the skip would do nothing and the trip would go on, but no trip is known to need even one.

The map and its saved picture also show where each farmer walked with his lantern lit, and a sign for each sighting. Hives and footprints are painted last, so nothing else hides them, and the signs in a crowded lane are easier to see with one elephant picked out. On a small screen the map's key is repeated as text.

The browser keeps the best trip on each of the five nights, by most stars and then by shortest time. A record of three stars from before there were farmers becomes four, and other old records keep their stars.

### Keys and fingers

K, R and M go by their letters, so a keyboard layout that lacks one has only the button. Where one is in the place of WASD, as R is in Colemak, it steers, and works as a command only in a pause. M does nothing while the family splashes.

The newest finger on the ground steers. When it lifts, the newest one that's still down takes over at once, and when the last lifts, Zuri walks on to where it was. Where the view follows Zuri, a finger that's held beyond her keeps drawing her that way. She rumbles while any finger is on Rumble, and a pause lets go of everything.

Each button of a trip or its pause acts once for a tap, whatever another finger is holding. The buttons of the title and the map ignore a tap while another finger is down.

The screens are the title, a trip, its pause and the map. For half a second after the map appears, or any button changes the screen, a click or tap does nothing, so a double one does just what a single one does. A click outside the pause counts as a button, and so does Enter on one. A press on the ground or Rumble that begins in that half second works when it ends, if it's still held. Lifting a finger that went down on an earlier screen never presses anything. Keys work at once.

### The view

No panel, button or small map hides Zuri during a trip, or any of the family before the first move. The view slides up or down to keep her clear of them and of the place where the news appears, even past the edge of the land.

A phone that's held upright shows at least 400 units ahead of Zuri when she walks east, where the land goes that far. It zooms out for that as far as the land allows, and beyond that shows less of the family behind her.

If the browser resets its graphics, everything is drawn as before within a second of their coming back, and the trip or its map is unchanged.

## The code

Everything is in site/src, apart from the script in test/. A `place` is a spot on the ground, and a `rank` is a position in the family's line.

- **rules/** has no vars or views. Start with trip.stet, which moves the family on by one step. It calls mind.stet for their moods, touching.stet for the wires they nudge, watch.stet for the farmers and sightings.stet for who is seen. The spec's three rules are in nudge.stet, refuge.stet and outcome.stet. The claims on `Trip.advance` tie the first two to each step, and promises.stet says what those claims mean. camera.stet frames the land, and sight.stet moves that view clear of the panels.
- **art/** draws on the canvases. scene.stet is one frame, and chart.stet is the map.
- **The state** is in five files. game.stet has the night and its trip, steering.stet has the keys and pointers that are held, title_walk.stet leads the family beside the title, and record_book.stet keeps the records. screens.stet knows which screen is showing, and every change goes through its `enter`.
- **presses.stet** has all the rules for whether a click or tap counts. A new button of a trip or its pause has to be its `ThumbButton`, and anything that's held down needs `data-holdable`.
- **The views** begin at app.stet, and are in stage.stet, title.stet, hud.stet, pause.stet and journal.stet. commands.stet has the keys that are pressed once, and sound.stet plays what it hears of the trip.
- **The tests** share their helpers. For the page, playing.tests plays, reading.tests reads the screen, and rehearsal.tests works out what it should show. For the rules, rules/walks.tests has the setups. Keep a spec function or a test's own account apart from the code that it checks, even where it looks like a copy.

The page uses Stet's look, icons, dialog, tooltips, shortcuts and zoomable. It leaves out toasts, since a bad corner brings several messages in a second, and one panel that replaces itself hides less of the lane. Keys that are held down don't go through shortcuts, which only hears a press. The list of walkers beside the map is a row of toggles with nothing to sort, so it isn't a data table.
