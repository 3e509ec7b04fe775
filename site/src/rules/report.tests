import ./helpers { loop_of }

test "a service's room follows from its ships and its round trip" {
  var shipping = Shipping()
  _ = shipping.open(loop_of([:meilun, :solano]), 3, 0)
  expect Report(shipping).services[0].describe()
    == "Meilun → Solano: 14 days round, 36 slots a week"
}
