// The tag under each port's yard, which is dragged up or down to change the port's trade.
import browser
import icons { Icon }
import widgets/shortcuts
import ../map/harbors { harbor_of }
import ../picture/colors
import ../rules/ports { Port, max_exports }
import ../rules/report { PortReport }
import ./pointer
import ./state

// The port whose tag the pointer or the focus is on.
pub var touched: Port? = none

pub view Tags() {
  for figures in state.report.ports { <Tag figures={figures}/> }
}

// The port whose tag shows under the pointer. Only the browser knows, since a tag's size and place
// come from its styles, and something else may cover it.
pub fn port_under(event: PointerEvent) -> Port? {
  tag = try document.element_from_point(event.client_x, event.client_y)?.closest(".tag")
  Port.from_name(try tag.get_attribute("data-port"))
}

view Tag(figures: PortReport) {
  live port = figures.port
  live at = state.world.view.to_pixel(state.world.view.to_sheet(harbor_of(@port).yard()))

  fn set(exports: Int) { state.set_exports(@port, exports.clamp(0, max_exports)) }

  fn press(event: KeyEvent) {
    if event.repeat { return }
    keys = shortcuts.keys_of(event) else return
    match keys {
      "enter" => pointer.pick(@port)
      "b" => state.follow_latest_at(@port)
      else => {}
    }
  }

  <div
    class="tag at-{@port.name}"
    class.held={pointer.held == @port}
    data-port={@port.name}
    role="slider"
    tabindex="0"
    aria-label="{@port.title}'s exports"
    aria-orientation="vertical"
    aria-valuemin="0"
    aria-valuemax={max_exports}
    aria-valuenow={figures.exports}
    style.left="{@at.x.round()}px"
    style.top="{@at.y.round()}px"
    style.color="{colors.css(colors.port_hex(@port))}"
    on.pointerdown={pointer.press_tag(event, @port)}
    on.pointermove={pointer.move_tag(event)}
    on.pointerup={pointer.release_tag(event)}
    on.pointercancel={pointer.release_tag(event)}
    on.pointerenter={@touched = @port}
    on.pointerleave={@touched = none}
    on.focus={@touched = @port}
    on.blur={if @touched == @port { @touched = none }}
    on.keydown={press(event)}
    on.keydown.up.prevent={set(figures.exports + 1)}
    on.keydown.down.prevent={set(figures.exports - 1)}
  >
    <div class="words">
      <b>{@port.title}</b>
      if figures.is_served and figures.shortage > 0 {
        <small class="short">"{figures.shortage} short"</small>
      } else {
        <small>"{figures.empties} empty"</small>
      }
      if not figures.is_served { <em>"no service"</em> }
    </div>
    <div class="lever">
      <i style.height="{figures.exports * 100 / max_exports}%"></i>
      <Icon name={icons.chevrons_up_down}/>
      <span>"{figures.exports}"</span>
    </div>
    <div class="caption">"exports {figures.exports} a week"</div>
  </div>
}
