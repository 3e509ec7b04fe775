// The keyboard's shortcuts, and a sheet that explains the world.
import widgets/dialog
import widgets/shortcuts { Command }
import ../rules/calendar { day_hours }
import ../rules/containers { container_count, ship_count }
import ../rules/outlook { fewest_weeks, most_weeks }
import ../rules/prices { hourly_dollars, lift_dollars }
import ./logbook/panel
import ./state { Speed }

type Action = pause | hurry | switch_planner | switch_logbook | explain

const commands: List<Command<Action>> = [
  Command { id: :pause, label: "Pause or play", keys: "p" },
  Command { id: :hurry, label: "Fast forward or play", keys: "f" },
  Command { id: :switch_planner, label: "Turn the planner off or on", keys: "e" },
  Command { id: :switch_logbook, label: "Open or close the logbook", keys: "l" },
  Command { id: :explain, label: "Show this sheet", keys: "?" },
]

var listener = shortcuts.Listener()
var is_open = false

pub fn open() { @is_open = true }

fn toggle(speed: Speed) {
  state.set_speed(if state.speed == speed { :normal } else { speed })
}

pub fn press(event: KeyEvent) {
  chosen = @listener.press(event, commands) else return
  match chosen {
    :pause => toggle(:paused)
    :hurry => toggle(:fast)
    :switch_planner => state.set_planning(not state.report.is_planning)
    :switch_logbook => panel.toggle()
    :explain => open()
  }
}

pub view Help() {
  if @is_open {
    <dialog.Dialog class="help stack" aria-label="How it works" on.close={@is_open = false}>
      // The sheet is taller than most windows, and would otherwise open at its button.
      <h2 tabindex="-1" autofocus>"How it works"</h2>
      <p>
        "There are {container_count} containers and {ship_count} ships, and never any more. The east "
        "sells far more than it buys, so its boxes pile up in the west. An order that has no box by "
        "the end of its week is lost."
      </p>
      <p>
        "Each Monday the planner looks ahead, and finds the cheapest way to bring empties back in "
        "the slots that cargo leaves spare. Each costs ${lift_dollars} to lift and "
        "${hourly_dollars * day_hours} a day aboard. It expects trade to stay as it is, so any "
        "change catches it out."
      </p>
      <p>
        "It takes the longest round trip of any service with a working ship, rounds that up to whole "
        "weeks, and adds two. It looks that far ahead, but at least {fewest_weeks} weeks and at most "
        "{most_weeks}."
      </p>
      <h3>"Small ships or large"</h3>
      <p>
        "A service's row shows its size of ship, 12 or 24 slots. Press that to switch to the other, "
        "which costs nothing. Each ship changes as it next arrives in port, and keeps its timetable. "
        "A large ship can only shrink where no more than 12 full boxes stay aboard, and until then "
        "it takes on no cargo and carries no empties. So all have shrunk within one round trip. The "
        "planner allows for the switch from next Monday."
      </p>
      <h3>"The logbook"</h3>
      <p>
        "The logbook tells what happened in the last 4, 13 or 52 finished weeks. Keep its headline, "
        "change something, and play on to see the difference."
      </p>
      <ul>
        <li>
          <b>"Legs"</b>" shows how each ship's slots were used. A leg that often has none to spare "
          "may be holding empties back. Point at its row, or tab to it, to light it on the map."
        </li>
        <li>
          <b>"Ports"</b>" has each port's orders, and every empty that came or went. An order is "
          "refused if no route leads to its customer, or too much of their cargo is waiting. An "
          "empty that changes ships is both landed and lifted."
        </li>
        <li>
          <b>"Where the empties went"</b>" traces the box of each filled order back to the port "
          "where it last became empty."
        </li>
        <li><b>"Money"</b>" adds up the lifts, and the hours that empties spent aboard."</li>
      </ul>
      <h3>"Things to try"</h3>
      <ul>
        <li>"Turn the planner off, and see how long the east lasts."</li>
        <li>"Drag the west's trade up and the east's down, until the wakes change places."</li>
        <li>
          "Norhaven's mountain is the dearest to fetch. Draw a service that makes it the cheapest."
        </li>
        <li>
          "Drag the sea to turn the globe. Orissay and Lastlight are neighbors round the back."
        </li>
        <li>"Find out from the logbook why Kaishan loses orders in the course of a year."</li>
        <li>"Compare a few large ships with twice as many small ones, on the same loop."</li>
        <li>"Reach every port, and fill every order."</li>
      </ul>
      <h3>"Keys"</h3>
      <p>
        "On the map, the arrows turn the globe, and + and - zoom. On a port's tag, Up and Down change "
        "its trade, and B follows one of its boxes. To open a service, press Enter on each tag in "
        "turn, and twice on the last, or Escape to give up."
      </p>
      <shortcuts.Sheet commands={commands}/>
      <button class="primary" on.click={@is_open = false}>"Back to sea"</button>
    </dialog.Dialog>
  }
}
