// All of the services, which share a fixed number of ships.
import ./containers { ShipId, ship_count }
import ./ports { Port }
import ./service { Service, Ship }

// The names that services can have.
pub table Line | title: Str {
  albatross    | "Albatross"
  petrel       | "Petrel"
  tern         | "Tern"
  gannet       | "Gannet"
  fulmar       | "Fulmar"
  skua         | "Skua"
}

pub type Fleet { pub readonly services: Map<Line, Service>, opened: Int = 0 }

// A ship's arrival at one of its service's stops.
pub data Visit { hour: Int, line: Line, stop: Size, port: Port, ship: Ship }

pub fn Fleet.new() -> Fleet { Fleet { services: Map() } }

pub fn Fleet.idle_ships(self) -> List<ShipId> {
  var idle = List<ShipId>()
  for id in 0..ship_count {
    if not @services.any((_, service) => service.ships.any(ship => ship.id == id)) { idle.push(id) }
  }

  idle
}

pub type Refusal = no_ships | no_names

// Opens a service with up to `wanted` ships, evenly spaced. The first is about to reach port.
pub fn Fleet.open(edit self, take service: Service, wanted: Size, hour: Int) -> Line {
  line = Line.all.first_where(name => not @services.has(name)) else fail Refusal.no_names
  var ids = @idle_ships()
  ids.truncate(wanted)
  if ids.is_empty() { fail Refusal.no_ships }
  for place, id in ids {
    start = hour + 1 + place * service.round_trip() / ids.size
    service.ships.push(Ship { id, start })
  }

  @opened += 1
  service.serial = @opened
  @services[line] = service
  line
}

// Keeps a ship that was going to retire, or else adds an idle one. Returns any that was added.
pub fn Fleet.add_ship(edit self, line: Line, hour: Int) -> ShipId? {
  idle = @idle_ships().first()
  edit service = @services.get(line) else return none
  if service.ships.find_where(ship => ship.is_retiring) is some(index) {
    service.ships[index].is_retiring = false
    return none
  }

  id = try idle
  service.ships.push(Ship { id, start: service.widest_gap(hour) })
  id
}

pub fn Fleet.withdraw_ship(edit self, line: Line) {
  edit service = @services.get(line) else return
  newest = service.ships.find_last_where(ship => not ship.is_retiring) else return
  service.ships[newest].is_retiring = true
}

// Chooses the other size of ship. No ship changes until it calls.
pub fn Fleet.switch_class(edit self, line: Line) {
  // That's all that changes, so every ship keeps its timetable, and every other service its size.
  claim @services.keys() == (old @services).keys()
  claim every name, was in old @services {
    now = @services[name]
    now == Service { ..was, class: now.class } and (now.class != was.class) == (name == line)
  }

  edit service = @services.get(line) else return
  service.class = service.class.other()
}

pub proof fn switching_back_changes_nothing(fleet: Fleet, line: Line) {
  claim identical(switched(switched(fleet, line), line), fleet)
}

spec fn switched(fleet: Fleet, line: Line) -> Fleet {
  var after = fleet
  after.switch_class(line)
  after
}

pub fn Fleet.close(edit self, line: Line) {
  edit service = @services.get(line) else return
  for edit ship in service.ships { ship.is_retiring = true }
}

// Takes a ship off its service, which ends when it has none left.
pub fn Fleet.lay_up(edit self, line: Line, id: ShipId) {
  @services[line].ships.retain(ship => ship.id != id)
  @services.retain((_, service) => not service.ships.is_empty())
}

// The arrivals from the hour `from` up to, but not including, the hour `until`, in order.
pub fn Fleet.visits(self, from: Int, until: Int) -> List<Visit> {
  var visits = List<Visit>()
  for line, service in @services {
    round_trip = service.round_trip()
    for ship in service.ships {
      var due = ship.start
      for index, stop in service.stops {
        for hour in from + (due - from).floor_mod(round_trip)..until by round_trip {
          visits.push(Visit { hour, line, stop: index, port: stop.port, ship })
        }

        due += stop.hours()
      }
    }
  }

  visits.sorted_by(visit => visit.hour)
}
