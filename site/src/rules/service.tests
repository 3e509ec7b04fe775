fn slots_on_loop_of(hours: Size) -> Size {
  out = Stop { port: :meilun, sailing_hours: 100 }
  service = Service([out, Stop { port: :solano, sailing_hours: hours - 172 }])
  expect service.round_trip() == hours
  service.class.slots
}

test "a loop of three weeks has ships of 12 slots, and one that's an hour longer 24" {
  expect [172, 504, 505, 672].map(hours => slots_on_loop_of(hours)) == [12, 12, 24, 24]
}
