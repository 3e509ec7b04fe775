import ./calendar

test "a port has an order for each export, and none is from its own shore" (
  port: Port,
  exports: Exports,
  week: u16,
) {
  var trade = Trade()
  trade.set_exports(port, exports)
  customers = trade.customers(port, week, :steady)
  expect customers.size == exports
  expect customers.all(customer => customer.shore != port.shore)
}

fn sales_in_fifty_weeks(trade: Trade, from: Port, to: Port) -> Int {
  List.filled_by(50, week => trade.customers(from, week, :steady).count(port => port == to)).sum()
}

test "a port that sells more buys less" {
  // Bellmouth has 22 of the 67 shares in Meilun's thousand exports.
  var trade = Trade()
  expect 326 <= sales_in_fifty_weeks(trade, :meilun, :bellmouth) <= 330
  expect trade.usual_sales(:meilun, :bellmouth).is_near(6.57, 0.01)

  // Now it has 1 of 46.
  trade.set_exports(:bellmouth, 40)
  expect 20 <= sales_in_fifty_weeks(trade, :meilun, :bellmouth) <= 24
}

test "a season changes only its own shore, and comes back each year" {
  trade = Trade()
  expect trade.customers(:meilun, 0, :lanterns).size == 10
  expect trade.customers(:meilun, 0, :rush).size == 27
  expect trade.customers(:meilun, 0, :harvest).size == 20
  expect trade.customers(:solano, 0, :harvest).size == 8
  expect calendar.season_of(30) == :harvest and calendar.season_of(82) == :harvest
}
