// The list of services, where ships are added, taken off and switched to the other size.
import icons { Icon }
import ../picture/colors
import ../rules/report { ServiceReport }
import ./state

pub view Services() {
  <section class="services" aria-label="Services">
    <header>
      <h2>"Services"</h2>
      <small>"{state.report.idle_ships.with_noun("ship", "ships")} idle"</small>
    </header>
    if state.report.services.is_empty() {
      <p class="muted">"Nothing sails. Drag from one port to another to open a service."</p>
    }
    <ul>
      for service in state.report.services { <Row service={service}/> }
    </ul>
  </section>
}

view Row(service: ServiceReport) {
  live line = service.line
  live slots = service.class.slots

  <li>
    <b style.color="{colors.css(colors.line_hex(@line))}">{@line.title}</b>
    <span
      class="stops"
      role="img"
      tabindex="0"
      aria-label={service.describe()}
      data-tip={service.describe()}
    >
      for index, port in service.ports key index {
        <i style.color="{colors.css(colors.port_hex(port))}"></i>
      }
    </span>
    <div class="controls">
      <button
        class="size small"
        aria-label="{@line.title}'s ships: {@slots} slots. Switch to {service.class.other().slots}"
        disabled={service.ships == 0}
        on.click={state.switch_class(@line)}
      >
        "{@slots} slots"
      </button>
      <button
        class="ghost icon small"
        aria-label="Take a ship off {@line.title}"
        disabled={service.ships <= 1}
        on.click={state.withdraw_ship(@line)}
      >
        <Icon name={icons.minus}/>
      </button>
      <span class="ships">
        if service.ships == 0 { "closing" } else { {service.ships.with_noun("ship", "ships")} }
      </span>
      <button
        class="ghost icon small"
        aria-label="Add a ship to {@line.title}"
        disabled={not service.can_grow}
        on.click={state.add_ship(@line)}
      >
        <Icon name={icons.plus}/>
      </button>
      <button
        class="ghost icon small"
        aria-label="Close {@line.title}"
        disabled={service.ships == 0}
        on.click={state.close(@line)}
      >
        <Icon name={icons.x}/>
      </button>
    </div>
  </li>
}
