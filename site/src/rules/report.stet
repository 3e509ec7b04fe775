// The figures that the page shows.
import ./calendar { Season }
import ./ports { Exports, Port }
import ./routes { Routes }
import ./shipping { Shipping }

pub data PortReport {
  key port: Port,
  exports: Exports,
  empties: Size,
  shortage: Size,
  is_served: Bool,
}

pub data Report { hour: Int, season: Season, ports: List<PortReport> }

pub fn Report.new(shipping: Shipping) -> Report {
  routes = Routes(shipping.fleet)
  Report {
    hour: shipping.hour,
    season: shipping.season(),
    ports: Port.all.map(port => on_port(port, shipping, routes)),
  }
}

fn on_port(port: Port, shipping: Shipping, routes: Routes) -> PortReport {
  PortReport {
    port,
    exports: shipping.trade.exports(port),
    empties: shipping.ledger.empties_at(port),
    shortage: shipping.ledger.shortage_at(port),
    is_served: Port.all.any(other => other != port and routes.links(port, other)),
  }
}
