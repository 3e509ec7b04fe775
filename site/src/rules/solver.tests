test "a flow takes the cheaper of two edges first, on either side of the widest cost" {
  cheaper = dearest_edge + each(-1, 0, 1, dearest_edge - 1)
  edges = [cheaper + 1, cheaper].map(cost => Edge { from: 2, to: 1, room: 2, cost })
  flow = cheapest_flow(3, edges + [Edge { from: 0, to: 2, room: 3, cost: 0 }], 0, 1)
  expect flow.total == 3 and flow.edge_flows[..3] == [1, 2, 3]
}
