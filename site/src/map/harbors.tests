test "a port's yard is on land, and its berth is in deep water" (port: Port) {
  expect land.inland(harbor_of(port).yard()) > 0
  expect land.inland(harbor_of(port).berth()) < -5
}
