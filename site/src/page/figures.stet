// How the export orders are faring, and what the planner is doing about it.
import ./state

pub view Orders() {
  live tally = state.report.recent

  <section class="orders" aria-label="Export orders">
    <header><h2>"Export orders"</h2><small>"last four weeks"</small></header>
    <div class="summary">
      <strong>
        if @tally.orders() == 0 { "–" } else { "{@tally.filled * 100 / @tally.orders()}%" }
      </strong>
      <ul class="legend">
        <li><i class="filled"></i><b>"{@tally.filled}"</b>" filled"</li>
        <li><i class="no-box"></i><b>"{@tally.no_box}"</b>" had no box"</li>
        <li><i class="no-ship"></i><b>"{@tally.refused()}"</b>" had no ship"</li>
      </ul>
    </div>
    <div class="bar">
      <i class="filled" style.flex-grow="{@tally.filled}"></i>
      <i class="no-box" style.flex-grow="{@tally.no_box}"></i>
      <i class="no-ship" style.flex-grow="{@tally.refused()}"></i>
    </div>
  </section>
}

pub view Planner() {
  live lifts = state.report.lifts.map(((port, boxes)) => "{boxes} at {port.title}")

  <section class="planner" aria-label="The planner">
    <header>
      <h2>"The planner"</h2>
      <input
        type="checkbox"
        role="switch"
        aria-label="Return empties"
        checked={state.report.is_planning}
        on.change={state.set_planning(checked)}
      />
    </header>
    if not state.report.is_planning {
      <p>"The planner is off, so empties stay wherever they land."</p>
    } else {
      <p>
        if @lifts.is_empty() {
          "It lifts no empties this week."
        } else {
          "This week it lifts " <span class="lifts">{@lifts.join(", ")}</span> "."
        }
      </p>
      <small>
        "Its {state.report.plan_weeks}-week plan costs ${state.report.plan_dollars.with_commas()}."
      </small>
      <label class="margin" data-tip="Send boxes for this many more orders than are expected">
        "Margin"
        <input
          type="range"
          aria-label="Safety margin"
          min="0"
          max="100"
          step="10"
          value={state.report.margin}
          on.input={state.set_margin(value)}
        />
        <span>"{state.report.margin}%"</span>
      </label>
    }
  </section>
}
