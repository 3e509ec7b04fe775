test "a place is found again under its own pixel" (x: i8, y: i8, turned: i8) {
  view = View { center: vec2(F32(turned) * 3, 20), zoom: 1.5 }
  place = vec2(F32(x) * 1.4, F32(y) * 0.7)
  found = view.to_place(view.under(view.to_pixel(view.to_sheet(place))))
  expect offset(place, found).length() < 0.01
}

test "the short way between two places may cross the edge of the sheet" {
  expect offset(vec2(170, 0), vec2(-170, 5)).x.is_near(20, 0.001)
  expect beyond_edge(vec2(150, 0)) < 0 < beyond_edge(vec2(150, 60))
}

test "zooming keeps a place under the pointer, and dragging carries it along" {
  var view = View {}
  held = view.to_place(view.under(vec2(300, 250)))
  view.drag(vec2(300, 250), vec2(340, 270), 3)
  expect view.zoom == 3 and (view.to_pixel(view.to_sheet(held)) - vec2(340, 270)).length() < 0.1
}

test "the map can't be dragged or zoomed out of sight" {
  var view = View {}
  view.drag(vec2(300, 0), vec2(300, 5000), 100)
  expect view.zoom == 4 and view.camera().top_left.y.is_near(-94, 0.01)
  view.drag(vec2(300, 0), vec2(300, 0), 0)
  expect view.zoom == 1 and view.center.y == 0
}
