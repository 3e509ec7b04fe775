// The page's one World, and the ways in which the page can change it.
import shading { Vec2, vec2 }
import extra/gestures { Motion }
import widgets/toasts
import ../map/course { Leg }
import ../rules/calendar { week_hours }
import ../rules/containers { Container }
import ../rules/diary { Diary }
import ../rules/fleet { Line }
import ../rules/forecast { Margin }
import ../rules/logbook { Logbook }
import ../rules/ports { Port, max_exports }
import ../rules/report { Report }
import ../world { World }

pub table Speed | title: Str     | pace: F64 {
  paused        | "Pause"        | 0.0
  normal        | "Play"         | 1.0
  fast          | "Fast forward" | 5.0
}

// Every visit opens on the same world, so its first weeks are played when the page is built.
// Playing them in the browser would be four fifths of the work of loading.
const opening = World()

pub var world = opening
pub var speed = Speed.normal

// This isn't a live value, which would be worked out again at every frame.
pub var report = Report(@world.shipping)

// The weeks that the logbook is asked to cover. It's only worked out while it's open.
pub var period: Size = 13
pub var logbook: Logbook? = none

fn refresh() {
  @report = Report(@world.shipping)
  if @logbook is not none { open_logbook() }
}

pub fn open_logbook() { @logbook = Logbook(@world.shipping, @period) }

pub fn close_logbook() { @logbook = none }

pub fn set_period(weeks: Size) {
  @period = weeks
  refresh()
}

// The figures may be a few hours behind while the world runs, but not once it's paused.
pub fn set_speed(chosen: Speed) {
  @speed = chosen
  refresh()
}

pub fn resize(window: Vec2) { @world.view.window = window }

pub fn step(seconds: F64) {
  before = copy @world.shipping.hour
  @world.step(seconds, pace: @speed.pace)
  if @world.shipping.hour / week_hours != before / week_hours {
    refresh()
  } else if @world.shipping.hour / 4 != before / 4 {
    @report = Report(@world.shipping)
  }
}

// A drag or a key that goes past either limit stops at it.
pub fn set_exports(port: Port, wanted: Int) {
  @world.shipping.trade.set_exports(port, wanted.clamp(0, max_exports))
  refresh()
}

pub fn move_view(motion: Motion) {
  to = vec2(F32(motion.x), F32(motion.y))
  @world.view.drag(to - vec2(F32(motion.dx), F32(motion.dy)), to, F32(motion.scale))
}

pub fn open(legs: [Leg]) {
  line = @world.open(legs) catch refusal {
    advice = match refusal {
      :no_ships => "Every ship is busy. Take some off another service first."
      :no_names => "There can only be six services. Close one first."
    }

    toasts.show(advice, kind: :warning)
    return
  }

  refresh()
  ships = @world.shipping.fleet.services[line].ships.size
  toasts.show(
    "The {line.title} line opens with {ships.with_noun("ship", "ships")}.",
    kind: :success,
  )
}

pub fn add_ship(line: Line) {
  @world.shipping.add_ship(line)
  refresh()
}

pub fn withdraw_ship(line: Line) {
  @world.shipping.withdraw_ship(line)
  refresh()
}

pub fn switch_class(line: Line) {
  @world.shipping.switch_class(line)
  refresh()
}

pub fn close(line: Line) {
  @world.shipping.close(line)
  refresh()
}

pub fn set_planning(is_on: Bool) {
  @world.shipping.is_planning = is_on
  refresh()
}

pub fn follow(box: Container?) { @world.diary = box.map(Diary.new) }

// Follows the box that this port handled last, if it has any.
pub fn follow_latest_at(port: Port) {
  follow(
    @world.shipping.ledger.containers.last_where(
      box => box.status is :empty(at) | :booked(at, _, _) | :unpacking(at, _) and at == port
    )
  )
}

pub fn set_margin(margin: Margin) {
  @world.shipping.margin = margin
  refresh()
}
