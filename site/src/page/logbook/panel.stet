// The logbook, which opens beside the map while the world goes on.
import icons { Icon }
import widgets/tabs
import ../../rules/logbook { Logbook }
import ../state
import ./port_tables { Ports, Sources }
import ./legs { Legs }
import ./money { Money }
import ./summary { Summary }

const periods: List<Size> = [4, 13, 52]

table Part | title: Str {
  legs     | "Legs"
  ports    | "Ports"
  sources  | "Where the empties went"
  money    | "Money"
}

var part = Part.legs

fn turn_to(chosen: Part) {
  legs.put_out()
  @part = chosen
}

pub fn toggle() {
  legs.put_out()
  if state.logbook is none {
    state.open_logbook()
    Window.focus("logbook")
  } else {
    state.close_logbook()
    Window.focus("logbook-button")
  }
}

pub view Button() {
  <button
    id="logbook-button"
    class="small"
    aria-expanded={state.logbook is not none}
    aria-keyshortcuts="L"
    on.click={toggle()}
  >
    <Icon name={icons.book_open}/>
    "Logbook"
  </button>
}

pub view Panel(book: Logbook) {
  <section
    id="logbook"
    class="logbook"
    tabindex="-1"
    aria-label="The logbook"
    on.keydown.escape={toggle()}
  >
    <header>
      <h2>"The " <em>"Logbook"</em></h2>
      <div class="segmented" role="group" aria-label="Period">
        for weeks in periods {
          <button
            class="small"
            aria-pressed={state.period == weeks}
            on.click={state.set_period(weeks)}
          >
            "{weeks} weeks"
          </button>
        }
      </div>
      <button class="ghost icon small" aria-label="Close the logbook" on.click={toggle()}>
        <Icon name={icons.x}/>
      </button>
    </header>
    <div class="pages">
      <Summary book={book}/>
      <tabs.Tabs
        id="logbook-parts"
        aria-label="Parts of the logbook"
        items={Part.all}
        selected={@part}
        on.select={turn_to(value)}
      >
        view label(tab) { {tab.title} }
      </tabs.Tabs>
      <tabs.Panel id="logbook-parts">
        match @part {
          :legs => <Legs book={book}/>
          :ports => <Ports book={book}/>
          :sources => <Sources book={book}/>
          :money => <Money book={book}/>
        }
      </tabs.Panel>
    </div>
  </section>
}
