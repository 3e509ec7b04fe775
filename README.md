# Where the Empties Go

On an invented globe, the east sells far more than it buys. Full containers cross the ocean and pile
up in the west, and each week a planner looks for the cheapest way to bring the empties back. A
ship's wake is a solid amber ribbon for its cargo, and a chain of hollow rings for its empties.

- **Drag from port to port** to draw a service. Its ships follow your line, and go round any land.
- **Drag a port's tag up or down** to change its trade from next Monday, and watch the stacks shift.
- **Tap a box** to follow it. Drag the sea to turn the globe, and scroll or pinch to zoom.
- **Open the logbook**, or press L, to see what sailed, where the empties went and what they cost.
- **Press the size in a service's row** to switch its ships between 12 and 24 slots.
- The keyboard can do each of those too. Press ? to see how.
- Add ships or take them off, give the planner a safety margin, or turn it off and see who starves.

It's written in Stet, and needs a browser with WebGPU.

    stet run      # serves it, and prints the address
    stet prove
    stet test

## Its rules

A *call* is a ship's stop at a port. Cargo is *booked* on a ship when it's waiting at that port and
is meant to take that ship. A port is *nearer* if the quickest journey from it to the cargo's
customer is shorter.

These are **proved** of the boxes, whatever is drawn and whatever is planned. The claims are in
ledger.stet and moves.stet, in site/src/rules.

- There are always 720 containers, and each is in exactly one place.
- No ship carries more than its slots, at the size that it has.
- Empties never displace booked cargo. If a ship sails without some of the cargo that's booked on
  it, every one of its slots holds cargo, and no cargo is landed early to make room for an empty.
- When a ship is loaded, no port loses a box that it needs for the rest of this week's exports.
- Within those rules, a ship takes as many empties as it's asked to, if they're there.
- A call moves boxes only between that ship and that port. Cargo keeps its exporter and its
  customer, and is unpacked only at that customer's port. What a full ship leaves goes on waiting.
- A box's wait on a quay begins when it's filled or landed there, and nothing restarts it.
- A withdrawn ship lands all of its boxes at one port, and no other box moves.
- Loading and unloading a ship always ends, and can't crash unless the count of hours overflows.
- Filling an order turns one of that port's empties into cargo for that customer. Nothing else that
  happens to a box or a ship strikes off an order.
- An import is empty once its three days are up, and not before.
- Canceling takes the goods out of only one quay's boxes for one customer.

These are **proved** of the services, in ledger.stet, routes.stet, service.stet, fleet.stet and
shipping.stet. A *working* ship is one that isn't being withdrawn.

- Once a box has waited a week on a quay, no working ship that would bring it nearer sails without
  it, unless all of its slots hold cargo. That sets no limit on the wait: where ships keep coming
  full, it can be years.
- Cargo is only booked on a ship that will land it at a nearer port. So while the services stay as
  they are, it never goes round in circles.
- A port accepts a customer's orders unless there's no route, or too much of their cargo is waiting.
  The limit is given below.
- A loop of up to three weeks starts with ships of 12 slots, and a longer one with 24.
- A switch changes that service's chosen size and nothing else in the fleet, and a second undoes it.
- A working ship leaves each call at its service's chosen size. If more cargo stays aboard than that
  holds, it has just that cargo's slots, and sails with no empty and no box that it didn't come in
  with. It changes size at no other time, and its call changes no timetable.

These are **proved** of the logbook, in journal.stet, ledger.stet, shipping.stet, logbook.stet and
headline.stet.

- Every port's balance of empties adds up exactly. It starts and ends with counts of the empties
  that were really there, and counting them moves no box.
- Each call of a working ship is written down as one sailing, with the cargo and the empties that
  are really aboard. With its spare slots, they add up to the slots that the ship then has.
- A leg's full, empty and spare add up to the slots of its sailings. Only that total is proved.
- The headline's averages are rounded correctly, with halves going up.

Each proof covers one step, and takes on trust what that step is given. These are **only tested**:

- Everything about the plan, including that it's the cheapest, and that each ship is asked for the
  empties that were planned.
- The routes: which ports are linked, how long journeys and drawn loops take, where a ship goes
  next, which ships take cargo that has waited under a week, and which nearer port it gets off at.
- Which orders a port gets, and that it goes on to fill the ones that it accepted. Also which cargo
  is canceled, and that each step is taken at the right hour and the right port.
- Each of the logbook's figures by itself, including the money and the totals behind the headline.
- All that the page shows, and what its controls do.

The tests check these:

- Every order is filled, lost or refused. Once exports stop, all cargo arrives unless it's left with
  no route. A second set of books follows each box, hour by hour, through random games in which
  services open, close and switch size. It also works out the journeys and each ship's size for
  itself, and checks each booking.
- In the same games, a clerk keeps a second logbook, and compares all three periods each week. That
  checks when a port's empties are counted, which column each is in, where it last became empty,
  each sailing's week and row, each leg's figures, the two kinds of refusal, and the spending.
- The trade goes the same way whether or not the logbook is used, or a size is switched and switched
  straight back. Until one is switched, or a loop takes over seven weeks, sample years give the
  figures that they always did.
- A ship that's added has the chosen size, and each ship is drawn at the size that it has. Within
  one round trip of a switch that's left standing, every working ship has that size, however busy it
  is.
- In two sample worlds, one quick ship beside a long loop costs under 1% of its trade, or adds to
  it.
- No plan asks for a box that its port needs this week.
- Unless its search is stopped, as described below, the plan is the best of all the loadings that
  take no such box. On small forecasts it's compared with every one of them. With 24 ships and 9
  to 16 weeks, a separate search looks for a better one among those that leave the same calls short.
- In nine weeks of steady trade between two ports, no order is lost that a ship could have brought a
  box for. With weekly calls, that holds for half a year, on loops of up to 14 weeks.
- The planner looks as far ahead as the rule below says, whatever the services.
- Until the trade or the services change, or an order is refused for a backlog or filled late, the
  forecast knows just how many slots cargo will leave at each call, even just after a switch.
- The forecast counts on no slot of a ship that's being withdrawn. In a sample year with all 24
  ships, each sails with just the empties that were planned.
- Lanes stay at sea, and the picture's piles hold what the ledger says. No moored ship lies on
  another, with a crowd at any port or all 24 on one short loop.
- At 390 by 800, a drag from any port to any other's tag ends at that port. So do drags to the tags'
  corners at three other sizes, two of them zoomed in. A pinch that begins on a tag, a port or the
  sea zooms, and leaves every port's exports as they were.
- The ports, ships, boxes, wakes and shortages are drawn where they should be, and the page's
  figures are right. Messages keep clear of the followed box's card, in windows from 320 to 1,440
  pixels wide. The nine tags are in view and apart at 390 by 800, and beside the logbook at 1,440 by
  900. At 390 by 800 they hide no box in any yard as the page opens. At both sizes, each of six
  services' controls can be reached. The mouse, the wheel, the keys, a finger and a pinch do what
  they should. Those tests use a GPU and a touch screen that are simulated in software. It hasn't
  been tried on real ones.

It's **checked at run time** that a service has at least two stops, that a ship which calls has a
service, that only a ship that's laid up is launched, and that a logbook has a week to cover.

Where SPEC.md is silent, the world goes by these:

- A port sells only to other shores, and the more it sells, the less it buys.
- An order is lost if it has no box by the end of its week. It's refused if no service leads to its
  customer, or if on Monday at least three weeks and six boxes of that port's cargo for that
  customer are waiting, on any quay. A week is that customer's orders from that port in this week.
  So with 12 orders, all are accepted if 41 boxes are waiting, and all are refused if 42 are.
- Cargo is booked on a ship that brings it nearer, and makes its journey at most half as long again
  as the quickest. Nearer means that the ship goes on to a port from which the quickest journey to
  the customer is shorter. Of those ports, the cargo gets off at the one that makes its whole
  journey shortest, or the last if there's a tie. Each boarding counts as five days.
- A box is overdue once it has waited 168 hours on one quay, from the hour when it was filled or
  landed there. All of that quay's cargo for its customer is then booked on any ship that calls and
  would bring it nearer, however slow. The oldest goes first.
- Cargo and empties both change ships where services meet. Unpacking takes three days.
- Each Monday the planner takes the longest round trip of any service with a working ship, rounds it
  up to whole weeks, and adds two. It looks that far ahead, but at least nine weeks and at most 16.
  Its line gives the weeks of the plan that it has made.
- The best plan covers the most of this week's orders, then of next week's, and so on. After that it
  has the most boxes there by Monday and not just by Sunday, then costs least, and then lifts
  latest.
- So that a Monday can't stall the page, the search for that plan stops once the flow networks that
  it has solved add up to 10,000 links. With all 24 ships that's about nine solves of a nine-week
  plan, or five of a 16-week one. It then takes the best legal plan that it has seen, or a rationed
  one if that's better, in which each call that would take a needed box is held to what its port can
  spare. In 12,800 weeks of random games on the map, most with a long loop, no search was stopped.
- The planner doesn't foresee a new season, or later refusals for a backlog. Surprises are what the
  margin is for.
- A margin can lose orders where boxes are scarce, since one port's spares may then come before
  another's real orders.
- The planner's line tells Monday's plan. It stays the same all week, even if the ships that were to
  lift those empties are withdrawn.
- Cargo that's filled late may take slots that were planned for empties.
- A ship that's withdrawn lands everything at its next port. Cargo that's left with no route is
  taken out of its boxes on Monday.
- Withdrawn ships, and a closed service's place among the six, are free only once the ships reach
  port. On a paused page they never do.
- There are 24 ships and at most six services, of up to 12 stops. A loop of up to three weeks starts
  with ships of 12 slots, and a longer one 24.
- A tall heap's boxes are drawn smaller, so go by its tag for the number of empties. A port with no
  service gives that too.
- A line that's let go on a tag ends at that tag's port, unless it has 12 stops already. A port that
  it passed on the way is a stop too, even one that lies under the tag, but a tag that it only
  crossed isn't.
- Two fingers on the map are a pinch, even on tags. If the first had moved a tag, that port's
  exports go back to what they were when it came down, though orders that a Monday took meanwhile
  stand. The finger that's left only turns the globe.
- The four figures of "Where the 720 boxes are" are for the same hour as the tags. Its chart has a
  point for the start of each day.
- In a window up to 500 pixels wide the tags are narrower, and four hang to one side of their yards.
  A heap that grows tall or wide can still reach under one.
- Ships at one berth make room for each other. That's only in the picture, and delays none of them.
  Ships that are under way may still cross, out at sea or in a very crowded harbor.
- Nothing is saved. A reload is how a student starts again.

A service's size of ship can be switched at any time, unless it's closing, and that costs nothing.

- Its row and its slots a week show the choice at once, and a ship that's added has that size.
  Adding a ship while one is being withdrawn keeps that one, at the size that it has.
- A ship changes size only as it arrives at a port, and is loaded at its new size in that call. One
  that's already moored has had its call. It's drawn at the size that it has, and boxes that no
  longer fit stand on top of the others until they're lifted.
- A ship grows at its next call. It shrinks at the first where the cargo that stays aboard fits in
  12 slots, and puts ashore the empties that don't fit.
- Until then it has, for each sailing, only as many slots as the cargo that stays aboard. So it
  takes on no cargo and puts all of its empties ashore, and the cargo that it leaves goes on
  waiting. No cargo is landed early, and it has 12 slots within one round trip.
- It's drawn large until it has 12. Switched back, it has 24 again from its next call.
- This week's plan stands, as far as the slots allow, and next Monday's allows for the switch.
- Switching changes no ship's timetable, and the size of no other service's ships. Switching back
  before the next hour changes nothing. Until a size is switched, every ship keeps its first one.

The logbook tells what happened, never what was planned, and changes nothing in the trade.

- It covers the last 4, 13 or 52 finished weeks, or as many as there have been. Those before the
  page opened count.
- A sailing belongs to the week of the call that loaded it, and a withdrawn ship's last call isn't
  one. A leg's full, empty and spare slots add up to those that sailed, and each sailing counts at
  the slots that its ship then had. One that can't yet shrink has them all full, and none to spare.
- A running service has a row for each leg of its loop, even before it has sailed. A closed one
  stays while the period has a sailing of it, and a later one with its name has its own rows. A
  service counts as closed from when its last ship is told to withdraw.
- An order that has no route and a backlog too is refused for having no route.
- A port's empties at the start, plus those unpacked, emptied of canceled cargo and landed, less
  those filled and lifted, are its empties at the end. One that changes ships is landed and lifted,
  even within an hour, and one that stays aboard is neither. One that's put ashore to make room for
  cargo, or by a withdrawn ship, is landed.
- A box last became empty where it was unpacked, had its cargo canceled or began the world, however
  long ago, and whatever ships it has taken since.
- Spending is $150 for each lift, and $1 for each empty aboard at the end of each hour.
- The headline has orders to one decimal and whole dollars, and halves round up. One that's kept
  stays until it's replaced or cleared. The differences are between the figures as they're shown.
- Pointing at a running service's leg lights its row. No other row is lit.
- It opens to the left of the map. In a window up to 1,050 pixels wide it covers the map instead.

## The code

In site/src, rules/ has the trade, in whole numbers, and shipping.stet is the place to start. map/
has the globe and its sea lanes, motion/ moves things smoothly from one hour to the next, picture/
has the shaders, and page/ has the controls, with the logbook's in page/logbook/. The planner runs
as Wasm. In the games that were timed, the slowest Monday with 24 ships and a 16-week plan then took
a fifth of a second.

The 15 weeks before the page opens are played when it's built, which Stet notes as slow. That adds
64 KB to the download, for 250 KB in all, and cuts the scripts' time at loading from 570 ms to 155.

The page uses Stet's look, icons, dialog, toasts, tooltips, shortcuts, gestures and tabs, and
extra/data_table for the logbook's tables. It leaves out extra/zoomable, which is for a picture with
edges and not a globe that turns. The logbook isn't a dialog's sheet, which would keep the pointer
from the map, or one of extra/panes, since it has one width and on a phone covers the map. The
services in the dock are a few rows of buttons, and not a data table.
