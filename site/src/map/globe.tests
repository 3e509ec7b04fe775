test "a place is found again under its own pixel" (x: i8, y: i8, turned: i8) {
  view = View { center: vec2(F32(turned) * 3, 20), zoom: 1.5 }
  place = vec2(F32(x) * 1.4, F32(y) * 0.7)
  found = view.to_place(view.under(view.to_pixel(view.to_sheet(place))))
  expect offset(place, found).length() < 0.01
}

test "the short way between two places may cross the edge of the sheet" {
  expect offset(vec2(170, 0), vec2(-170, 5)).x.is_near(20, 0.001)
  expect beyond_edge(vec2(150, 0)) < 0 < beyond_edge(vec2(150, 60))
}
