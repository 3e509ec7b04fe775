# Reviews

## 2027-01-08, of e9146c8

One small bug, and four gaps for the owner to decide. The first gap matters more than the bug.

**Tried.** In Chromium, with a simulated GPU: four window sizes, drawing beside the open logbook,
keeping a headline twice, closing a service and reviving it, and the keys once the focused control
has gone. Below the page: 2,000 random games of a year and a half, searched for starved ports and
stuck cargo; 100 more under the project's hourly audit, with loops of up to 12 stops and several
moves in one hour; every loop of two or three ports; 300 random scribbles, over land and off the
map; and ten years of 24 ships on short loops, with every export at 40. Nothing panicked or stalled,
and no proved rule broke.

### Bug

**"Where the 720 boxes are" disagrees with the tags, even on a paused page.**

- Input: open the page, play 4.4 seconds, and pause, on Thursday of week 16.
- Right: 329 empty in the west, which is what its tags show (171 + 57 + 81 + 20), 138 in the east
  and isles, 77 at sea and 176 full. README.md says that the page's figures are right, and nothing
  says that these four are from an earlier hour.
- Seen: 345 in the west, 142 in the east and isles, 63 at sea and 170 full. They stay so for as long
  as it's paused. A pause after 1.1 seconds gives 335 in the west, beside tags that add up to 340.

### For the owner to decide

README.md names 1, 3 and 4, so they aren't counted as bugs. Services are drawn by keyboard.

1. **Is nine weeks far enough for the planner to look?** On a long loop, ports starve for good while
   ships with room sail past a heap, and the page doesn't say why. At once, close both services.
   Play two weeks, open Orissay, Meilun, Bellmouth, Lastlight, Solano, and play three years. In the
   last, 623 orders are lost with no box, 542 of them at Meilun. Yet Bellmouth has 294 empties,
   every leg had over 1,000 spare slots, and the planner says "It lifts no empties this week". A
   margin of 100% still loses 455. A scratch copy that looked 13 weeks ahead lost 30. Four stops are
   enough: Kaishan, Bellmouth, Lastlight, Norhaven loses 273, and that copy lost 20.
2. **Should there be a limit to how long cargo waits?** Ships that are filled at an earlier port can
   pass it by for years. At once, set Norhaven's and Kaishan's exports to 40, and play two years.
   Then 42 boxes have stood on Norhaven's pier for 89 weeks. README.md said that all cargo arrives,
   but its test stops the trade first.
3. **Should a row say when its ships haven't shrunk?** At once, close both services. Play two weeks,
   open Lastlight, Solano, Meilun, Norhaven, Bellmouth, Kaishan, Orissay, and set those seven to 40.
   Play 13 weeks, and switch to 12. A year later the row says 12 slots, and 11 of its 13 ships still
   have 24. So a student who compares sizes there is mostly comparing large ships with large ships.
   With the opening trade, every ship shrank on each of 40 random loops.
4. **Should a reload lose everything?** The services that were drawn and the kept headline go, with
   no warning. This one was read from the code.

Also seen, in the looks: at 800 by 390 with touch, the hints print over Suvarna's tag. There and at
1,024 by 768, the planner's second line is cut in half, and the dock has to be scrolled sideways to
reach the services' buttons.
