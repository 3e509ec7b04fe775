import ./chart

test "a port's yard is on land, and its berth is in deep water" (port: Port) {
  expect land.inland(harbor_of(port).yard()) > 0
  expect land.inland(harbor_of(port).berth()) < -5
  for step in -5..=5 {
    expect chart.is_navigable(harbor_of(port).berth() + vec2(0, F32(step) * berth_reach / 5))
  }
}
