// A navigator's chart: a grid of soundings, and the way through it from one place to another.
import graph { Search, Step }
import shading { Vec2, vec2 }
import ./globe
import ./land

const cell_degrees = 3
const columns = 120
const rows = 48

// The chart stops short of the polar ice.
const top_left = vec2(-180, -72)

fn middle_of(cell: Int) -> Vec2 {
  top_left + (vec2(F32(cell % columns), F32(cell / columns)) + 0.5) * cell_degrees
}

fn cell_at(place: Vec2) -> Size? {
  at = (place - top_left) / cell_degrees
  row = try at.y.floor().to_int(0, rows - 1)
  row * columns + (try at.x.floor().to_int()).floor_mod(columns)
}

// Each cell that touches this one, with the distance to it in tenths of a cell.
fn neighbors(cell: Int) -> List<(Size, u32)> {
  var found = List<(Size, u32)>()
  for row in max(cell / columns - 1, 0)..=min(cell / columns + 1, rows - 1) {
    for across in -1..=1 {
      other = row * columns + (cell + across).floor_mod(columns)
      is_diagonal = across != 0 and row != cell / columns
      if other != cell {
        found.push((other, if is_diagonal { 14 } else { 10 }))
      }
    }
  }

  found
}

// Water is navigable if it's well off the coast, and can be reached from the middle of the ocean.
fn survey() -> List<Bool> {
  var is_reached = List.filled(rows * columns, false)
  var frontier: List<Int> = [rows / 2 * columns + 50]
  while frontier.pop() is some(cell) {
    if is_reached[cell] or land.inland(middle_of(cell)) > -3 { continue }
    is_reached[cell] = true
    for (other, _) in neighbors(cell) { frontier.push(other) }
  }

  is_reached
}

const is_open = survey()

pub fn is_navigable(place: Vec2) -> Bool { cell_at(place) is some(cell) and is_open[cell] }

fn is_in_sight(from: Vec2, to: Vec2) -> Bool {
  way = globe.offset(from, to)
  steps = way.length().to_int_clamped(1, 999)
  for step in 1..steps {
    if not is_navigable(from + way * (F32(step) / F32(steps))) { return false }
  }

  true
}

// The places to steer for after `from`, ending with `to`. Both have to be navigable.
pub fn passage(from: Vec2, to: Vec2) -> List<Vec2> {
  if is_in_sight(from, to) { return [to] }
  (some(start), some(goal)) = (cell_at(from), cell_at(to)) else panic("it's off the chart")

  var search = Search(rows * columns)
  search.start([Step { to: start, cost: 0 }])
  while search.next() is some((cell, _)) and cell != goal {
    for (other, cost) in neighbors(cell) {
      if is_open[other] { _ = search.relax(Step { to: other, cost }) }
    }
  }

  path = search.paths.path(goal) else panic("all navigable water is joined up")
  path.nodes[1..].map(cell => middle_of(cell)) + [to]
}
