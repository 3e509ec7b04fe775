# Where the Empties Go

This is a web page that shows a logistics student what exports hide, which is the empty containers
that have to come back. On an invented globe, the east sells far more than it buys. Full boxes cross
the ocean and pile up in the west, and each week a planner looks for the cheapest way to return the
empties in ships' spare slots. You draw the shipping services and change the trade, and a logbook
tells you what came of it.

## Running it

The page is written in Stet. You need the Stet toolchain, node 22.15 or later, and a browser with
WebGPU. Run these from the top of the project.

    stet run      # This serves the page, and prints its address.
    stet prove    # This proves the claims.
    stet test     # This runs the tests. It needs Chromium, and takes several minutes.

On the map, a ship's wake is a solid amber ribbon for its cargo, and a chain of hollow rings for its
empties. Each port has a tag that bears its name, and the strip below the map is the dock.

- Drag from port to port to draw a service. Its ships follow your line, and go round any land.
- Drag a port's tag up or down to change its trade from next Monday, and watch the stacks shift.
- Tap a box to follow it. Drag the sea to turn the globe, and scroll or pinch to zoom.
- Open the logbook to see what sailed, where the empties went and what they cost.
- In the dock, add ships or take them off, or press a service's size to switch between 12 and 24
  slots. Give the planner a safety margin, or turn it off and see who starves.
- The keyboard can do each of those too. Press ? to see how.

## An example

No ship calls at the island of Tamoa when the page opens, so all of its trade is refused. This gives
it a service.

1. Run `stet run`, and open the address that it prints, which is http://127.0.0.1:8080.
2. Press P to pause while the date still says "Year 1, week 16". A week lasts about eight seconds,
   so reload the page if you miss it.
3. Click Logbook, and then "4 weeks". It says that 50.0 orders a week are filled, 0.0 lost and 23.0
   refused. Press L to close it.
4. Click Tamoa's tag and press Enter. Then click Solano's tag and press Enter twice. The page says
   "The Tern line opens with 2 ships."
5. Press P to play on, and press it again when the date says "Year 1, week 21".
6. Press L. The logbook now covers "Year 1, weeks 17 to 20", and gives these figures.

| Filled a week | Lost a week | Refused a week | Cost a week |
|-|-|-|-|
| 59.5 | 0.0 | 13.5 | $20,700 to $20,900 |

Its Ports tab shows that Tamoa filled all 16 of its orders. Only the cost depends on the hour at
which you paused in week 16.

## What's proved and what's only tested

The proofs are about the boxes. Whatever is drawn and whatever is planned, they show that none is
lost, that no ship is overloaded, and that an empty never pushes out booked cargo or leaves a port
that needs it this week. They also cover parts of booking cargo, sizing ships and adding up the
logbook. **Below, a sentence is proved only if it ends in "(proved)", or its list says so. The
others are only tested.** The claims are in site/src/rules, and ledger.stet has most of them.

Each proof covers one step, and takes on trust what that step is given. So these are only tested:

- Everything about the plan, including that it's the cheapest, and that each ship is asked for the
  empties that were planned.
- The routes: which ports are linked, how long journeys and drawn loops take, where a ship goes
  next, which ships take cargo that has waited under a week, and which nearer port it gets off at.
- Which orders a port gets, and that it goes on to fill the ones that it accepted. Also which cargo
  is canceled, and that each step is taken at the right hour and the right port.
- Each of the logbook's figures by itself, including the money and the totals behind the headline.
- All that the page shows, and what its controls do. Those tests use a GPU and a touch screen that
  are simulated in software, and the page hasn't been tried on real ones.

It's checked at run time that a service has at least two stops, that a ship which calls has a
service, that only a ship that's laid up is launched, and that a logbook has a week to cover.

The tests go about it in these ways:

- An audit follows each box, hour by hour, through random games in which services open, close and
  switch size. It works out the orders, the journeys and each ship's size for itself, and checks
  each booking. In the same games a clerk keeps a second logbook, and compares every period each
  week.
- On small forecasts, the plan is compared with every legal loading. With 24 ships and 9 to 16
  weeks, a referee looks for a better one among those that leave the same calls short. In a sample
  year with all 24 ships, each sails with just the empties that were planned.
- In nine weeks of steady trade between two ports, no order is lost that a ship could have brought a
  box for. With weekly calls, that holds for half a year, on loops of up to 14 weeks.
- In two sample worlds, one quick ship beside a long loop costs under 1% of its trade, or adds to
  it. Other sample years have to give exact figures.
- The page's figures and pixels are read back, and it's worked by mouse, wheel, keys, finger and
  pinch. At 390 by 800, a line is dragged from every port to every other's tag. Drags to the tags'
  corners are tried at three other sizes, two of them zoomed in.
- Ships are moored in a crowd at each port, and with all 24 on one short loop.

## The rules

A *call* is a ship's stop at a port, and a *working* ship is one that isn't being withdrawn. Cargo
is *booked* on a ship when it's waiting at that port and is meant to take that ship. A port is
*nearer* if the quickest journey from it to the cargo's customer is shorter.

### Rules that must always hold

These are all proved.

- There are always 720 containers, and each is in exactly one place.
- No ship carries more than its slots, at the size that it has.
- Empties never displace booked cargo. If a ship sails without some of the cargo that's booked on
  it, every one of its slots holds cargo, and no cargo is landed early to make room for an empty.
- When a ship is loaded, no port loses a box that it needs for the rest of this week's exports.
- Within those rules, a ship takes as many empties as it's asked to, if they're there.
- A call moves boxes only between that ship and that port. Cargo keeps its exporter and its
  customer, and is unpacked only at that customer's port. What a full ship leaves goes on waiting.
- Cargo is only booked on a ship that will land it at a nearer port. So while the services stay as
  they are, it never goes round in circles.
- Loading and unloading a ship always ends, and can't crash unless the count of hours overflows.

These are only tested.

- No plan asks for a box that its port needs this week.
- Every order is filled, lost or refused.
- Once exports stop, all cargo arrives unless it's left with no route.

### Orders

- A port sells only to other shores, and the more it sells, the less it buys.
- On Monday a port accepts a customer's orders unless no service leads there, or at least three
  weeks and six boxes of its cargo for that customer are waiting, on any quay (proved). A week is
  that customer's orders from that port in this week. So with 12 orders, all are accepted if 41
  boxes are waiting, and all are refused if 42 are.
- Filling an order turns one of that port's empties into cargo for that customer, and nothing else
  that happens to a box or a ship strikes off an order (proved).
- An order is lost if it has no box by the end of its week.

### Cargo

- Cargo is booked on a ship that makes its journey at most half as long again as the quickest. Each
  boarding counts as five days. Of the nearer ports that the ship goes on to, the cargo gets off at
  the one that makes its whole journey shortest, or the last if there's a tie.
- Cargo and empties both change ships where services meet.
- A box's wait on a quay begins when it's filled or landed there, and nothing restarts it (proved).
- A box is overdue once it has waited 168 hours. No working ship that would bring it nearer then
  sails without it, however slow, unless all of its slots hold cargo (proved). The rest of that
  quay's cargo for its customer is booked on that ship too, and the oldest goes first. That sets no
  limit on the wait, which can be years where ships keep coming full.
- An import is empty once its three days of unpacking are up, and not before (proved).
- Cargo that's left with no route is canceled on Monday. Canceling takes the goods out of only one
  quay's boxes for one customer (proved).

### Services

- There are 24 ships and at most six services, of up to 12 stops.
- A ship that's withdrawn goes no further than its next port. It lands all of its boxes at one port,
  and no other box moves (proved).
- Withdrawn ships, and a closed service's place among the six, are free only once the ships reach
  port. On a paused page they never do.
- Adding a ship while one is being withdrawn keeps that one, at the size that it has.

### The sizes of ships

- A service's size begins at 12 slots if its loop takes up to three weeks, and at 24 if it's longer
  (proved). A ship joins at the size that its service then has.
- That size can be switched at any time, unless the service is closing, and it costs nothing. The
  service's row and its slots a week show the choice at once. A switch changes nothing else in the
  fleet, and a second undoes it (proved). So switching back before the next hour changes nothing.
- A working ship leaves each call at its service's size, if the cargo that stays aboard fits
  (proved). It's loaded at that size, and puts ashore the empties that don't fit.
- If that cargo doesn't fit, the ship has just that cargo's slots, and sails with no empty and no
  box that it didn't come in with (proved). It still has 12 slots within one round trip of a switch
  that's left standing, however busy it is.
- A ship changes size only at its own call, which changes no timetable (proved). One that's already
  moored has had its call.
- A ship is drawn at the size that it has, and one that's shrinking is drawn large until it has 12.
  Boxes that no longer fit stand on top of the others until they're lifted.

### The planner

- Each Monday the planner takes the longest round trip of any service with a working ship, rounds it
  up to whole weeks, and adds two. It looks that far ahead, but at least nine weeks and at most 16.
- Its forecast knows just how many slots cargo will leave at each call, until the trade or the
  services change, or an order is refused for a backlog or filled late. It allows for ships that are
  changing size, and counts on no slot of one that's being withdrawn.
- It doesn't foresee a new season, or later refusals for a backlog. Surprises are what the margin is
  for. A margin can lose orders where boxes are scarce, since one port's spares may then come before
  another's real orders.
- The best plan covers the most of this week's orders, then of next week's, and so on. After that it
  has the most boxes there by Monday and not just by Sunday, then costs least, and then lifts
  latest.
- The planner finds the best plan, unless its search is stopped. So that a Monday can't stall the
  page, that happens once the flow networks that it has solved add up to 10,000 links. With all 24
  ships that's about nine solves of a nine-week plan, or five of a 16-week one. It then takes the
  best legal plan that it has seen, or a rationed one if that's better, in which each call that
  would take a needed box is held to what its port can spare. In 12,800 weeks of random games on the
  map, most with a long loop, no search was stopped.
- Monday's plan stands all week, as far as the slots allow. A switch of size, or cargo that's filled
  late, may take slots that were planned for empties.
- The planner's line in the dock tells that plan, and how many weeks it covers. It stays the same
  all week, even if the ships that were to lift those empties are withdrawn.

### The logbook

- The logbook tells what happened, never what was planned, and using it changes nothing in the
  trade.
- It covers the last 4, 13 or 52 finished weeks, or as many as there have been. Those before the
  page opened count.
- Each call of a working ship is one sailing, with the cargo and the empties that are really aboard.
  With its spare slots, those add up to the slots that the ship then has (proved). A sailing belongs
  to the week of its call, and a withdrawn ship's last call isn't one.
- A leg's full, empty and spare add up to the slots of its sailings (proved, but only as a total).
- A running service has a row for each leg of its loop, even before it has sailed. A closed one
  stays while the period has a sailing of it, and a later one with its name has its own rows. A
  service counts as closed from when its last ship is told to withdraw.
- Pointing at a running service's row lights that leg on the map, and no other.
- An order that has no route and a backlog too is counted as refused for having no route.
- A port's empties at the start, plus those unpacked, emptied of canceled cargo and landed, less
  those filled and lifted, are its empties at the end (proved). Both ends are counts of the empties
  that were really there, and counting them moves no box (proved).
- An empty that changes ships is landed and lifted, even within an hour, and one that stays aboard
  is neither. One that's put ashore to make room for cargo, or by a withdrawn ship, is landed.
- A box last became empty where it was unpacked, had its cargo canceled or began the world, however
  long ago, and whatever ships it has taken since.
- Spending is $150 for each lift, and $1 for each empty aboard at the end of each hour.
- The headline has orders to one decimal and whole dollars. Its averages are rounded to the nearest,
  with halves going up (proved). One that's kept stays until it's replaced or cleared, and the
  differences are between the figures as they're shown.

### Gestures

- A line that's let go on a tag ends at that tag's port, unless it has 12 stops already. A port that
  it passed on the way is a stop too, even one that lies under the tag, but a tag that it only
  crossed isn't.
- Two fingers on the map are a pinch, even on tags. If the first had moved a tag, that port's
  exports go back to what they were when it came down, though orders that a Monday took meanwhile
  stand. The finger that's left only turns the globe.

### What the page shows

- Lanes stay at sea, and the piles hold the boxes that are really there. A tall heap's boxes are
  drawn smaller, so go by its tag for the number of empties. A port with no service gives that too.
- The four figures of "Where the 720 boxes are" are for the same hour as the tags. Its chart has a
  point for the start of each day.
- No moored ship lies on another. They make room only in the picture, which delays none of them.
  Ships that are under way may still cross, out at sea or in a very crowded harbor.
- The logbook opens to the left of the map. In a window up to 1,050 pixels wide it covers the map
  instead.
- The nine tags are in view and apart at 390 by 800, and beside the logbook at 1,440 by 900. At both
  sizes, each of six services' controls can be reached.
- In a window up to 500 pixels wide the tags are narrower, and four hang to one side of their yards.
  At 390 by 800 they hide no box as the page opens, but a heap that grows can reach under one.
- Messages keep clear of the followed box's card, in windows from 320 to 1,440 pixels wide.

### Limits

- Nothing is saved. A reload is how a student starts again.
- At 1,024 by 768, the dock has to be scrolled sideways to reach the services' buttons.

## The code

It's all in site/src, and each file's tests are beside it.

- rules/ has the trade, in whole numbers, and shipping.stet is the place to start. Only ledger.stet
  moves a box. Each Monday forecast.stet makes an outlook, and planner.stet searches for a plan by
  solving what network.stet builds from it.
- map/ has the globe and its sea lanes, motion/ moves things smoothly from one hour to the next, and
  picture/ has the shaders.
- page/ has the controls, with the gestures in pointer.stet and the logbook in page/logbook/.
- helpers.tests has the ways to open and work the page, and rules/helpers.tests the ways to play the
  trade without it.

The spec functions, moves.stet, audit.tests, clerk.tests and referee.tests look like copies of the
code that they check. Keep them apart from it, so that one slip can't change both.

The planner runs as Wasm. In the games that were timed, the slowest Monday with 24 ships and a
16-week plan took a fifth of a second. The 15 weeks before the page opens are played when it's
built, which Stet notes as slow, so that it loads quickly. The download is 250 KB.

The page uses Stet's look, icons, dialog, toasts, tooltips, shortcuts, gestures and tabs, and
extra/data_table for the logbook's tables. It leaves out extra/zoomable, which is for a picture with
edges and not a globe that turns. The logbook isn't a dialog's sheet, which would keep the pointer
from the map, or one of extra/panes, since it has one width and on a phone covers the map. The
services in the dock are a few rows of buttons, and not a data table.
