// The tag under each port's yard, which is dragged up or down to change the port's trade.
import icons { Icon }
import widgets/shortcuts
import ../map/harbors { harbor_of }
import ../picture/colors
import ../rules/ports { Port, max_exports }
import ../rules/report { PortReport }
import ./drawing
import ./pointer
import ./state

// The port whose tag has the pointer or the focus. Its trade is drawn on the map.
pub var hovered_or_focused: Port? = none

pub view Tags() {
  for figures in state.report.ports { <Tag figures={figures}/> }
}

view Tag(figures: PortReport) {
  live port = figures.port
  live at = state.world.view.to_pixel(state.world.view.to_sheet(harbor_of(@port).yard()))

  fn press(event: KeyEvent) {
    if event.repeat { return }
    keys = shortcuts.keys_of(event) else return
    match keys {
      "enter" => drawing.pick(@port)
      "b" => state.follow_latest_at(@port)
      else => {}
    }
  }

  <div
    class="tag at-{@port.name}"
    class.held={pointer.held_tag == @port}
    data-port={@port.name}
    role="slider"
    tabindex="0"
    aria-label="{@port.title}'s exports"
    aria-orientation="vertical"
    aria-valuemin="0"
    aria-valuemax={max_exports}
    aria-valuenow={figures.exports}
    style.left="{@at.x.round()}px"
    style.top="{@at.y.round()}px"
    style.color="{colors.css(colors.port_hex(@port))}"
    on.pointerdown={pointer.press(event, :tag(@port))}
    on.pointermove={pointer.move(event, :tag(@port))}
    on.pointerup={pointer.lift(event, :tag(@port))}
    on.pointercancel={pointer.cancel(event, :tag(@port))}
    on.pointerenter={@hovered_or_focused = @port}
    on.pointerleave={@hovered_or_focused = none}
    on.focus={@hovered_or_focused = @port}
    on.blur={if @hovered_or_focused == @port { @hovered_or_focused = none }}
    on.keydown={press(event)}
    on.keydown.up.prevent={state.set_exports(@port, figures.exports + 1)}
    on.keydown.down.prevent={state.set_exports(@port, figures.exports - 1)}
  >
    <div class="words">
      <b>{@port.title}</b>
      if figures.is_served and figures.shortage > 0 {
        <small class="short">"{figures.shortage} short"</small>
      } else {
        <small>"{figures.empties} empty"</small>
      }
      if not figures.is_served { <em>"no service"</em> }
    </div>
    <div class="lever">
      <i style.height="{figures.exports * 100 / max_exports}%"></i>
      <Icon name={icons.chevrons_up_down}/>
      <span>"{figures.exports}"</span>
    </div>
    <div class="caption">"exports {figures.exports} a week"</div>
  </div>
}
