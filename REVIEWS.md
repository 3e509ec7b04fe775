# Reviews

## 2027-01-08, of e9146c8

One small bug, and four gaps for the owner to decide. The first gap matters more than the bug.

**Tried.** In Chromium, with a simulated GPU: four window sizes, drawing beside the open logbook,
keeping a headline twice, closing a service and reviving it, and the keys once the focused control
has gone. Below the page: 2,000 random games of a year and a half, searched for starved ports and
stuck cargo; 100 more under the project's hourly audit, with loops of up to 12 stops and several
moves in one hour; every loop of two or three ports; 300 random scribbles, over land and off the
map; and ten years of 24 ships on short loops, with every export at 40. Nothing panicked or stalled,
and no proved rule broke.

### Bug

**"Where the 720 boxes are" disagrees with the tags, even on a paused page.**

- Input: open the page, play 4.4 seconds, and pause, on Thursday of week 16.
- Right: 329 empty in the west, which is what its tags show (171 + 57 + 81 + 20), 138 in the east
  and isles, 77 at sea and 176 full. README.md says that the page's figures are right, and nothing
  says that these four are from an earlier hour.
- Seen: 345 in the west, 142 in the east and isles, 63 at sea and 170 full. They stay so for as long
  as it's paused. A pause after 1.1 seconds gives 335 in the west, beside tags that add up to 340.

### For the owner to decide

README.md names 1, 3 and 4, so they aren't counted as bugs. Services are drawn by keyboard.

1. **Is nine weeks far enough for the planner to look?** On a long loop, ports starve for good while
   ships with room sail past a heap, and the page doesn't say why. At once, close both services.
   Play two weeks, open Orissay, Meilun, Bellmouth, Lastlight, Solano, and play three years. In the
   last, 623 orders are lost with no box, 542 of them at Meilun. Yet Bellmouth has 294 empties,
   every leg had over 1,000 spare slots, and the planner says "It lifts no empties this week". A
   margin of 100% still loses 455. A scratch copy that looked 13 weeks ahead lost 30. Four stops are
   enough: Kaishan, Bellmouth, Lastlight, Norhaven loses 273, and that copy lost 20.
2. **Should there be a limit to how long cargo waits?** Ships that are filled at an earlier port can
   pass it by for years. At once, set Norhaven's and Kaishan's exports to 40, and play two years.
   Then 42 boxes have stood on Norhaven's pier for 89 weeks. README.md said that all cargo arrives,
   but its test stops the trade first.
3. **Should a row say when its ships haven't shrunk?** At once, close both services. Play two weeks,
   open Lastlight, Solano, Meilun, Norhaven, Bellmouth, Kaishan, Orissay, and set those seven to 40.
   Play 13 weeks, and switch to 12. A year later the row says 12 slots, and 11 of its 13 ships still
   have 24. So a student who compares sizes there is mostly comparing large ships with large ships.
   With the opening trade, every ship shrank on each of 40 random loops.
4. **Should a reload lose everything?** The services that were drawn and the kept headline go, with
   no warning. This one was read from the code.

Also seen, in the looks: at 800 by 390 with touch, the hints print over Suvarna's tag. There and at
1,024 by 768, the planner's second line is cut in half, and the dock has to be scrolled sideways to
reach the services' buttons.

## 2027-01-08, again, of 7dbfa46

Three more bugs, two of them in using a phone, and three more questions for the owner. None is in
the trade's rules. The code is the same as in the review above, so all that it found still stands.

**Tried.** The released page in Chromium, with a simulated GPU and touch screen: a drag from every
port to every other's tag, at four sizes; pinches; drags that end off the map; the right button and
held keys; doing what each refusal advises; a year's logbook, down to 320 pixels wide; and the
ticket's case 5, which came out exactly. In 24 random sessions of 150 moves, nothing panicked, and
the logbook's tables agreed with each other and with the dock's orders. Ten years with the logbook
open took under 8 MB of script memory. The slowest Monday seen with 24 ships took about a quarter of
a second. Below the page: 200 random games with and without a margin; what the planner says it lifts
against what's lifted, which agreed in all of 416 untouched weeks; straight lines between all the
ports, none of which put a lane on land; and ships left bunched by taking some off, which did about
as well as evenly spaced ones.

### Bugs

**1. On a phone, a drag that ends on a port's tag often misses that port, and may open a service
without it.**

- Input: at 390 by 800 with touch, on a new page, drag straight from Tamoa's beacon (178, 289) to
  the middle of Norhaven's tag (77, 217), and let go.
- Right: a service that calls at Norhaven. The page says "Drag from port to port", and the tag is
  the only thing on the map with the port's name. At 1,440 by 900, at 820 by 1,180, and beside the
  logbook at 1,366 by 650, all 72 such drags between two ports reach the port whose tag they end on.
- Seen: "The Tern line opens with 3 ships", and it sails between Tamoa and Bellmouth only. Ending on
  Bellmouth's tag (91, 270) gives "A service needs two ports. Drag on until you reach another." Of
  the 72 drags, 22 open nothing, and 16 open a service that leaves that port out.

**2. A pinch with a finger on a tag changes that port's trade, and doesn't zoom.**

- Input: at 390 by 800 with touch, on a new page, put one finger on Kaishan's tag (302, 213) and one
  on Meilun's (320, 278). Spread them by 40 pixels each, up and down.
- Right: the map zooms, and no trade changes. README.md says "scroll or pinch to zoom", and the
  wheel zooms over a tag too. The same spread on the sea zooms. On a phone the tags are a finger
  wide, and are on the very ports that a student would zoom in to see.
- Seen: no zoom. Kaishan's exports go from 18 to 28, and Meilun's from 20 to 10, with no message and
  no way to undo it. With one finger on the sea and one on Tamoa's tag, Tamoa's go from 4 to 0.

**3. A student who does what a refusal advises is told to do it again.**

- Input: pause. Open Tamoa to Solano, Orissay to Lastlight, Meilun to Suvarna and Norhaven to
  Bellmouth. Draw Kaishan to Meilun, and get "There can only be six services. Close one first."
  Close Albatross, and draw it again.
- Right: it opens, or the message says to play on until Albatross's ships reach port. One has been
  closed, and closing another won't help while the page is paused.
- Seen: "Close one first" again, and the drawing is thrown away. It takes 14 seconds of play for the
  row to go. Likewise, add 12 ships to Petrel, pause, and take six off. A new service still gets
  "Every ship is busy. Take some off another service first", even once Albatross is closed as well.

### For the owner to decide

These go on from the four above. Services are drawn by keyboard.

5. **Should a sideways swipe on the dock be able to end the game?** At 1,024 by 768 with touch, the
   dock has to be scrolled sideways. Open a service, swipe the dock left, and then right twice.
   Chromium takes the second as Back, and Forward gives a new world at week 16. That's the browser's
   own gesture, but it makes the loss in question 4 easy to come to by accident.
6. **Should a safety margin be able to lose orders?** It usually helps, but where boxes are scarce,
   some ports' spares come before another's real orders, and the page doesn't say so. At once, open
   Orissay, Norhaven, and then Tamoa, Orissay, Norhaven. Set Norhaven and Meilun to 30 and Bellmouth
   to 0, and play two years. In the second, 3,763 orders are filled and 856 lost with no margin. At
   100%, 3,568 are filled and 1,354 lost. Norhaven loses 1,230, and Meilun ends with 79 empties.
7. **Should the planner's line change when its ships are withdrawn?** At once, close both services.
   On Sunday it still says "This week it lifts 21 at Solano, 14 at Bellmouth", though no empty is
   lifted in the rest of that week. It gives Monday's plan, but reads as what's happening.
