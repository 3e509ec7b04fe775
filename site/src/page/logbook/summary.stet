// The logbook's headline, and an earlier one that's kept beside it for comparison.
import fields
import icons { Icon }
import extra/data_table { column }
import ../../rules/headline { Figure, Headline }
import ../../rules/logbook { Logbook }
import ../state

var kept: Headline? = none

pub view Summary(book: Logbook) {
  live now = Headline(book)

  <div class="headline">
    <p class="period">
      <b>{@now.period()}</b>
      if book.weeks < state.period { <small>"Only {book.weeks} weeks have finished."</small> }
    </p>
    if @kept is some(before) {
      <Comparison now={@now} before={before}/>
    } else {
      <dl>
        for figure in Figure.all {
          <div class="figure-{figure.name}">
            <dt>{figure.title}</dt><dd>{@now.show(figure)}</dd>
          </div>
        }
      </dl>
    }
    <div class="row">
      <button id="keep" class="small" on.click={@kept = @now}>
        <Icon name={icons.pin}/>
        "Keep for comparison"
      </button>
      if @kept is not none {
        <button class="ghost small" on.click={clear()}>"Clear"</button>
      }
    </div>
  </div>
}

fn clear() {
  @kept = none
  Window.focus("keep")
}

data Compared { figure: Figure, kept: Text, now: Text, difference: Text }

Compared is fields.Fields

view Comparison(now: Headline, before: Headline) {
  live rows = Figure.all.map(figure => Compared {
    figure,
    kept: before.show(figure),
    now: now.show(figure),
    difference: now.change_since(before, figure),
  })

  live columns = [
    column("figure", "Figure", sortable: false),
    column("kept", "Kept", sortable: false, numeric: true),
    column("now", "Now", sortable: false, numeric: true),
    column("difference", "Difference", sortable: false, numeric: true),
  ]

  live table = data_table.table(@rows, row => row.figure.name, @columns)

  <div class="comparison">
    <data_table.Table table={@table} label="Comparison" cards={false}>
      view cell(row, field) {
        match field {
          "figure" => "{row.figure.title}"
          "now" => <b class="figure-{row.figure.name}">{row.now}</b>
          else => "{@table.cell_text(row, field)}"
        }
      }
    </data_table.Table>
    <small>"Kept: {before.period()}"</small>
  </div>
}
