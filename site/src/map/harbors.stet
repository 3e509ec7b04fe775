// Where each port is. It has a yard on the shore, a pier that runs out to sea, and a berth beyond.
import shading { Vec2, vec2 }
import ../rules/ports { Port }
import ./globe
import ./land

// Ships may moor this far to the north or south of the middle of a berth.
pub const berth_reach: F32 = 5

// `landward` is 1 if the land is to the east, and -1 if it's to the west.
pub data Harbor { shore: Vec2, landward: F32 }

// A point offshore, from which the coast is found. So a harbor follows any change to the land.
table approach(port: Port) -> Harbor {
  :norhaven  => Harbor { shore: vec2(-60, -42), landward: -1 }
  :bellmouth => Harbor { shore: vec2(-60, -3), landward: -1 }
  :solano    => Harbor { shore: vec2(-60, 46), landward: -1 }
  :lastlight => Harbor { shore: vec2(-175, 20), landward: 1 }
  :tamoa     => Harbor { shore: vec2(-25, 24), landward: 1 }
  :kaishan   => Harbor { shore: vec2(60, -44), landward: 1 }
  :meilun    => Harbor { shore: vec2(60, 4), landward: 1 }
  :suvarna   => Harbor { shore: vec2(60, 44), landward: 1 }
  :orissay   => Harbor { shore: vec2(175, -19), landward: -1 }
}

fn find_coast(port: Port) -> Harbor {
  var harbor = approach(port)
  while land.inland(harbor.shore) < 0 { harbor.shore.x += harbor.landward * 0.5 }
  harbor
}

const harbors = Port.all.map(find_coast)

pub fn harbor_of(port: Port) -> Harbor { harbors[Int(port)] }

// The place that's this many units of the sheet out to sea.
fn Harbor.seaward(self, units: F32) -> Vec2 {
  @shore - vec2(@landward * units / globe.squeeze(@shore.y), 0)
}

pub fn Harbor.yard(self) -> Vec2 { @seaward(-17.5) }

pub fn Harbor.pier(self) -> Vec2 { @seaward(2.5) }

pub fn Harbor.beacon(self) -> Vec2 { @seaward(10) }

pub fn Harbor.berth(self) -> Vec2 { @seaward(16.5) }

// The port that a pointer at this place is on, anywhere from its berth to its yard.
pub fn port_at(place: Vec2) -> Port? {
  Port.all.first_where(port => {
    harbor = harbor_of(port)
    away = globe.offset(harbor.shore, place)
    inland = away.x * harbor.landward * globe.squeeze(place.y)
    reach: F32 = if inland > 4 { 12 } else { 8 }
    -19 < inland < 32 and away.y.abs() < reach
  })
}
