// Stet's solver of flows, for costs that are wider than its 32 bits.
import graph { Flow }

pub data Edge { from: Int, to: Int, room: Size, cost: Int }

const dearest_edge = Int(u32.max_value())

// The cheapest of the greatest flows. An edge may cost up to twice what the solver can hold, as an
// order that's over nine weeks ahead needs to. It's then laid as two edges in a row, and the first
// keeps its place among the flows.
pub fn cheapest_flow(take node_count: Int, take edges: List<Edge>, source: Int, sink: Int) -> Flow {
  for index in 0..edges.size {
    whole = copy edges[index]
    if whole.cost <= dearest_edge { continue }
    edges[index] = Edge { ..whole, to: node_count, cost: dearest_edge }
    edges.push(Edge { ..whole, from: node_count, cost: whole.cost - dearest_edge })
    node_count += 1
  }

  shape = graph.Network.from_edges(node_count, edges.map(edge => (edge.from, edge.to)))
    else panic("every edge joins two nodes")
  costs = edges.map(edge => u32(edge.cost))
  shape.min_cost_flow(source, sink, edges.map(edge => u32(edge.room)), costs, Int.max_value())
}
