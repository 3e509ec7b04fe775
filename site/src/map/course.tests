test "a loop that's drawn gets the ships for its length" {
  var weeks_tried = Set<Int>()
  for from in Port.all {
    for to in Port.all[Int(from) + 1..] {
      service = Course([Leg { port: from }, Leg { port: to }]).service()
      weeks = service.round_trip().ceil_div(168)
      expect service.stops.map(stop => stop.port) == [from, to]
      expect service.class.slots == if weeks <= 3 { 12 } else { 24 }
      weeks_tried.add(weeks)
    }
  }

  expect weeks_tried.has(3) and weeks_tried.has(4)
}
