// What each service's ships carried on each leg. A row lights its leg on the map.
import extra/data_table { column }
import ../../picture/colors
import ../../picture/strokes { Stroke }
import ../../picture/tracks
import ../../rules/logbook { LegLog, Logbook, ServiceLog }
import ../state

// A row is known by its service's serial and its place in the loop.
data RowId { serial: Int, leg: Size }

var pointed: RowId? = none
var focused: RowId? = none

// A closed service's leg isn't lit, and nor is that of a later one with its name.
pub fn highlight() -> List<Stroke> {
  row = (if @pointed is none { @focused } else { @pointed }) else return []
  book = state.logbook else return []
  service =
    book.services.first_where(log => log.serial == row.serial and not log.is_closed) else return []
  tracks.of_leg(
    state.world.courses[service.line],
    row.leg,
    state.world.view,
    F32(state.world.seconds),
  )
}

// A row isn't told that the pointer or the focus has left if it's taken off the page.
pub fn put_out() { (@pointed, @focused) = (none, none) }

const columns = [
  column("from", "Leg", sortable: false),
  column("sailings", "Sailings", sortable: false),
  column("full", "Full", sortable: false, cell_class: "cargo"),
  column("empty", "Empty", sortable: false, cell_class: "empties"),
  column("spare", "Spare", sortable: false),
  column("packed", "None to spare", sortable: false),
]

pub view Legs(book: Logbook) {
  if book.has_sailings() {
    <p class="note">
      "The slots that sailed " <span class="cargo">"full"</span> ", with "
      <span class="empties">"empties"</span> " or spare, and how many sailings had none to spare."
    </p>
  } else {
    <p class="note">"Nothing sailed in these weeks."</p>
  }
  for service in book.services { <Loop service={service}/> }
}

view Loop(service: ServiceLog) {
  live table = data_table.table(service.legs, log => "{log.leg}", columns)

  <div class="loop" class.running={not service.is_closed}>
    <h3 style.color="{colors.css(colors.line_hex(service.line))}">
      {service.line.title}
      if service.is_closed { " " <span class="badge">"closed"</span> }
    </h3>
    <data_table.Table table={@table} label="{service.line.title}'s legs" cards={false}>
      view row(index, row) {
        id = RowId { serial: service.serial, leg: row.record.leg }
        <data_table.TableRow
          table={@table}
          index={index}
          row={row}
          tabindex={if service.is_closed { -1 } else { 0 }}
          on.pointerenter={@pointed = id}
          on.pointerleave={@pointed = none}
          on.focus={(@pointed, @focused) = (none, id)}
          on.blur={@focused = none}
        >
          view cell(log, field) {
            if field == "from" { <Slots log={log}/> } else { "{@table.cell_text(log, field)}" }
          }
        </data_table.TableRow>
      }
    </data_table.Table>
  </div>
}

view Slots(log: LegLog) {
  <span class="ends">"{log.from.title} → {log.to.title}"</span>
  <span class="slots" aria-hidden="true">
    <i class="full" style.flex-grow="{log.full}"></i>
    <i class="hollow" style.flex-grow="{log.empty}"></i>
    <i style.flex-grow="{log.spare}"></i>
  </span>
}
