// A slow second logbook, written from the rules in README.md. It watches the boxes from one hour
// to the next, makes a note of each thing that happens, and counts its notes when it's asked.
import ./containers { Container, Status }
import ./fleet { Fleet, Line, Visit }
import ./logbook { Balance, LegLog, Logbook }
import ./ports { Port }
import ./shipping { Shipping }
import ./tally { Tally }

type Deed = unpacked | canceled | landed | filled(source: Port) | lifted

// `service` is a position in the clerk's own list.
data Departure { service: Int, leg: Int, full: Int, empty: Int, slots: Int }

// `empties` has what each port had as the week began.
data Page {
  empties: List<Int>,
  deeds: List<(Port, Deed)> = [],
  departures: List<Departure> = [],
  hours_aboard: Int = 0,
  tallies: List<Tally> = [],
}

// The last page is this week's. `services` has all that there have been, and `afloat` says which
// one has each name now.
pub type Clerk {
  pages: List<Page>,
  emptied_at: List<Port>,
  services: List<(Line, List<Port>)> = [],
  afloat: Map<Line, Int> = Map(),
}

// The boxes are in order of id.
pub fn Clerk.new(boxes: [Container]) -> Clerk {
  Clerk { pages: [blank_page(boxes)], emptied_at: boxes.map(box => box.origin) }
}

fn blank_page(boxes: [Container]) -> Page {
  Page { empties: Port.all.map(port => boxes.count(box => box.status == :empty(port))) }
}

// Call this before each hour and after it, since a name can be taken as soon as it's free.
pub fn Clerk.see_services(edit self, fleet: Fleet) {
  @afloat.retain((line, _) => fleet.services.has(line))
  for line, service in fleet.services {
    if @afloat.has(line) { continue }
    @afloat[line] = @services.size
    @services.push((line, service.stops.map(stop => stop.port)))
  }
}

fn Clerk.note(edit self, port: Port, deed: Deed) {
  @pages[@pages.size - 1].deeds.push((port, deed))
}

pub fn Clerk.see_canceled(edit self, id: Int, port: Port) {
  @note(port, :canceled)
  @emptied_at[id] = port
}

// Within one hour, a box can come to be empty at a port and leave it again.
pub fn Clerk.see_move(edit self, id: Int, was: Status, now: Status, port: Port) {
  match was {
    :booked(_, _, _) | :laden(_, _, _) => return
    :unpacking(_, _) => {
      @note(port, :unpacked)
      @emptied_at[id] = port
    }
    :returning(_) => @note(port, :landed)
    :empty(_) => {}
  }

  if now is :returning(_) { @note(port, :lifted) }
  if now is :booked(_, _, _) { @note(port, :filled(@emptied_at[id])) }
}

// `slots` has the size that each ship should now have.
pub fn Clerk.see_ships(edit self, shipping: Shipping, visits: [Visit], slots: [Int]) {
  boxes = shipping.ledger.containers
  edit page = @pages[@pages.size - 1]
  page.hours_aboard += boxes.count(box => box.status is :returning(_))
  for visit in visits.filter(visit => not visit.ship.is_retiring) {
    page.departures.push(Departure {
      service: @afloat[visit.line],
      leg: visit.stop,
      full: boxes.count(box => box.status is :laden(on, _, _) and on == visit.ship.id),
      empty: boxes.count(box => box.status == :returning(visit.ship.id)),
      slots: slots[visit.ship.id],
    })
  }
}

// Turns the page, and compares the logbook for each period with the clerk's.
pub fn Clerk.end_week(edit self, shipping: Shipping, tallies: [Tally]) {
  @pages[@pages.size - 1].tallies = copy tallies
  @pages.push(blank_page(shipping.ledger.containers))
  finished = @pages.size - 1
  for wanted in [4, 13, 52] {
    (book, first) = (Logbook(shipping, wanted), max(finished - wanted, 0))
    pages = @pages[first..finished]
    expect (book.first_week, book.weeks) == (first, pages.size)
    @check_legs(book, pages.flat_map(page => page.departures), shipping.fleet)
    check_ports(book, pages, @pages[finished].empties)
    lifts = pages.sum(page => page.deeds.count(deed => deed.1 == :lifted))
    expect book.dollars() == 150 * lifts + pages.sum(page => page.hours_aboard)
  }
}

fn Clerk.check_legs(self, book: Logbook, departures: [Departure], fleet: Fleet) {
  var rows = List<(Line, Bool, List<LegLog>)>()
  for index, (line, ports) in @services {
    is_running =
      @afloat.get(line) == index and fleet.services[line].ships.any(ship => not ship.is_retiring)
    if not is_running and not departures.any(left => left.service == index) { continue }
    ends = ports[1..] + [ports[0]]
    legs = List.filled_by(ports.size, leg => {
      own = departures.filter(left => left.service == index and left.leg == leg)
      LegLog {
        leg,
        from: ports[leg],
        to: ends[leg],
        sailings: own.size,
        full: own.sum(left => left.full),
        empty: own.sum(left => left.empty),
        spare: own.sum(left => left.slots - left.full - left.empty),
        packed: own.count(left => left.full + left.empty == left.slots),
      }
    })

    rows.push((line, not is_running, legs))
  }

  expect book.services.map(log => (log.line, log.is_closed, log.legs)) == rows
}

fn check_ports(book: Logbook, pages: [Page], empties_now: [Int]) {
  expect book.ports.map(log => log.port) == Port.all
  for index, log in book.ports {
    deeds =
      pages.flat_map(page => page.deeds.filter(deed => deed.0 == log.port).map(deed => deed.1))
    expect log.balance == Balance {
      start: pages[0].empties[index],
      unpacked: deeds.count(deed => deed == :unpacked),
      canceled: deeds.count(deed => deed == :canceled),
      landed: deeds.count(deed => deed == :landed),
      filled: deeds.count(deed => deed is :filled(_)),
      lifted: deeds.count(deed => deed == :lifted),
      end: empties_now[index],
    }

    expect log.sources == Port.all.map(source => deeds.count(deed => deed == :filled(source)))
    expect log.orders == Tally {
      filled: log.balance.filled,
      no_box: pages.sum(page => page.tallies[index].no_box),
      no_route: pages.sum(page => page.tallies[index].no_route),
      backlog: pages.sum(page => page.tallies[index].backlog),
    }
  }
}
