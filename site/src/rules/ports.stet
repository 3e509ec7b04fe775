// The ports, as the rules see them. map/harbors.stet says where they are.

pub type Shore = west | isles | east

// `exports` is how many containers a port fills in a week when the world begins. `size` is about
// how many it trades in both directions together.
pub table Port | title: Str  | shore: Shore | size: Int | exports: Exports {
  norhaven     | "Norhaven"  | :west        | 24        | 3
  bellmouth    | "Bellmouth" | :west        | 26        | 4
  solano       | "Solano"    | :west        | 18        | 4
  lastlight    | "Lastlight" | :west        | 8         | 2
  tamoa        | "Tamoa"     | :isles       | 8         | 4
  kaishan      | "Kaishan"   | :east        | 22        | 18
  meilun       | "Meilun"    | :east        | 24        | 20
  suvarna      | "Suvarna"   | :east        | 16        | 12
  orissay      | "Orissay"   | :east        | 8         | 6
}

pub const port_count = 9
pub const max_exports = 40

pub type Exports = Int where 0 <= it <= max_exports

expect Port.all.size == port_count
