// What became of each port's orders and its empties, and where the boxes that it filled came from.
import extra/data_table { Column, column }
import ../../picture/colors
import ../../rules/logbook { Logbook, PortLog }
import ../../rules/ports { Port }

const order_columns = [
  column("port", "Port", sortable: false),
  column("orders.filled", "Filled", sortable: false, cell_class: "cargo"),
  column("orders.no_box", "Lost with no box", sortable: false),
  column("orders.no_route", "Refused with no route", sortable: false),
  column("orders.backlog", "Refused for a backlog", sortable: false),
]

const balance_columns = [
  column("port", "Port", sortable: false),
  column("balance.start", "Start", sortable: false, cell_class: "empties"),
  column("balance.unpacked", "+ Unpacked", sortable: false),
  column("balance.canceled", "+ Canceled", sortable: false),
  column("balance.landed", "+ Landed", sortable: false),
  column("balance.filled", "− Filled", sortable: false),
  column("balance.lifted", "− Lifted", sortable: false),
  column("balance.end", "= End", sortable: false, cell_class: "empties"),
]

pub view Ports(book: Logbook) {
  <div class="port-orders">
    <h3>"Orders"</h3>
    <PortTable book={book} label="Each port's orders" columns={order_columns}/>
  </div>
  <div class="balances">
    <h3>"Balance of empties"</h3>
    <PortTable book={book} label="Each port's balance of empties" columns={balance_columns}/>
  </div>
}

view PortTable(book: Logbook, label: Str, columns: [Column]) {
  live table = data_table.table(book.ports, log => log.port.name, columns)

  <data_table.Table table={@table} label={label} cards={false}>
    view cell(log, field) {
      if field == "port" {
        <Name port={log.port}/>
      } else {
        text = @table.cell_text(log, field)
        <span class.nil={text == "0"} class.lost={field == "orders.no_box"}>{text}</span>
      }
    }
  </data_table.Table>
}

view Name(port: Port) {
  <b style.color="{colors.css(colors.port_hex(port))}">{port.title}</b>
}

const source_columns = [column("port", "Filled at", sortable: false)]
  + Port.all.map(port => column(port.name, port.title, numeric: true, has_data: false))

pub view Sources(book: Logbook) {
  live table = data_table.table(book.ports, log => log.port.name, source_columns)
  live most = book.ports.flat_map(log => log.sources).max() else 0

  <div class="sources">
    <p class="note">
      "A row has the orders that a port filled. The columns say where their boxes last became empty."
    </p>
    <data_table.Table table={@table} label="Where the empties went" cards={false}>
      view header(_, heading) {
        <th scope="col">
          if Port.from_name(heading.field) is some(source) {
            <Name port={source}/>
          } else {
            "{heading.label}"
          }
        </th>
      }
      view cell(log, field) {
        if Port.from_name(field) is some(source) {
          <Shaded boxes={log.sources[Int(source)]} most={@most}/>
        } else {
          <Name port={log.port}/>
        }
      }
    </data_table.Table>
  </div>
}

// The square root keeps a few boxes from looking like none.
view Shaded(boxes: Int, most: Int) {
  live depth = (F64(boxes) / F64(max(most, 1))).sqrt()

  <span
    class="shaded"
    class.nil={boxes == 0}
    class.bright={@depth > 0.55}
    style.background-color="rgb(143 240 255 / {@depth})"
  >
    "{boxes}"
  </span>
}
