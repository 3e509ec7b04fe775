# Where the Empties Go

On an invented globe, the east sells far more than it buys. Full containers cross the ocean and pile
up in the west, and each week a planner looks for the cheapest way to bring the empties back. A
ship's wake is a solid amber ribbon for its cargo, and a chain of hollow rings for its empties.

- **Drag from port to port** to draw a service. Its ships follow your line, and go round any land.
- **Drag a port's tag up or down** to change its trade from next Monday, and watch the stacks shift.
- **Tap a box** to follow it. Drag the sea to turn the globe, and scroll or pinch to zoom.
- Add ships or take them off, give the planner a safety margin, or turn it off and see who starves.

It's written in Stet, and needs a browser with WebGPU.

    stet run      # serves it, and prints the address
    stet prove
    stet test

## Its rules

These are **proved**, in site/src/rules/ledger.stet, whatever is drawn and whatever is planned:

- There are always 720 containers, and each is in exactly one place.
- No ship carries more than its slots.
- Empties never displace booked cargo. If a ship sails without some of the cargo that's booked on
  it, every one of its slots holds cargo, and no cargo is landed early to make room for an empty.
- When a ship is loaded, no port loses a box that it needs for the rest of this week's exports.
- Within those rules, a ship takes as many empties as the planner asks for, if they're there.

What feeds those rules is **only tested**: which orders a port accepts, which ship its cargo is
booked on, and how many slots each ship is given. So are these:

- The plan covers as many orders as it can, the soonest first, at the least cost. On small
  forecasts it's compared with every other way to load the ships. It's the best plan for the next
  nine weeks if trade stays as it is, so a new season catches it out.
- Lanes stay at sea, and the picture's piles hold what the ledger says.
- The ports, ships, boxes, wakes and shortages are drawn where they should be, and the page's figures
  are right. Those tests use a GPU that's simulated in software. It hasn't been tried on a real one.

Where SPEC.md is silent, the world goes by these:

- A port sells only to other shores, and the more it sells, the less it buys.
- An order is lost if it has no box by the end of its week. It's refused if no service leads to its
  customer, or if on Monday at least three weeks and six boxes of that port's cargo for that
  customer are waiting, on any quay. A week is that customer's orders from that port in this week.
  So with 12 orders, all are accepted if 41 boxes are waiting, and all are refused if 42 are.
- Cargo and empties both change ships where services meet. Unpacking takes three days.
- A ship that's withdrawn lands everything at its next port. Cargo that's left with no route is
  taken out of its boxes on Monday.
- There are 24 ships and at most six services. A loop of up to three weeks has ships of 12 slots,
  and a longer one 24.
- A tall heap's boxes are drawn smaller, so go by its tag for the number.

## The code

In site/src, rules/ has the trade, in whole numbers, and shipping.stet is the place to start. map/
has the globe and its sea lanes, motion/ moves things smoothly from one hour to the next, picture/
has the shaders, and page/ has the controls.

The page uses Stet's look, icons, dialog, toasts, tooltips, shortcuts and gestures. It leaves out
extra/zoomable, which is for a picture with edges and not a globe that turns, and extra/data_table,
since the services are a few rows of buttons with nothing to sort or filter.
