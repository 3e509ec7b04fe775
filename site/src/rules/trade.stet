// Who wants to send how much to whom.
import ./calendar { Season }
import ./ports { Exports, Port, port_count }

pub type Trade { levels: List<Exports> } where levels.size == port_count

pub fn Trade.new() -> Trade { Trade { levels: Port.all.map(port => port.exports) } }

pub fn Trade.exports(self, port: Port) -> Exports { @levels[Int(port)] }

pub fn Trade.set_exports(edit self, port: Port, exports: Exports) { @levels[Int(port)] = exports }

// How large a share of other shores' exports a port draws. The more it sells, the less it buys.
fn Trade.appetite(self, port: Port) -> Int { max(port.size - @exports(port), 1) }

// A port sells only to other shores. Each buyer is listed once for each share that it takes.
fn Trade.shares(self, port: Port) -> List<Port> {
  Port.all
    .filter(other => other.shore != port.shore)
    .flat_map(buyer => List.filled(@appetite(buyer), buyer))
}

// How many containers one port sells to another in an average week of steady trade.
pub fn Trade.usual_sales(self, from: Port, to: Port) -> F64 {
  shares = @shares(from)
  F64(@exports(from) * shares.count(buyer => buyer == to)) / F64(shares.size)
}

// The importer of each container that a port would like to fill in this week.
pub fn Trade.customers(self, port: Port, week: Int, season: Season) -> List<Port> {
  percent = if port.shore == season.shore { season.percent } else { 100 }
  count = (@exports(port) * percent + 50) / 100
  shares = @shares(port)

  // Steps of the golden ratio spread evenly over the shares, and the planner can foresee them.
  List.filled_by(count, order => {
    thousandths = ((week * count + order + Int(port)) * 618).floor_mod(1000)
    shares[thousandths * shares.size / 1000]
  })
}
