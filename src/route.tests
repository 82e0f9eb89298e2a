import ./helpers { route_of }

test "a route can't be extended into a loop" {
  expect route_of([0, 1]).extended(2) == route_of([0, 1, 2])
  expect route_of([0, 1]).extended(each(0, 1)) is none
}

test "routes join only end to start, and only without a loop" {
  expect route_of([0, 1]).joined(route_of([1, 2, 3])) == route_of([0, 1, 2, 3])
  expect route_of([0, 1]).joined(route_of([2, 3])) is none
  expect route_of([0, 1]).joined(route_of([1, 2, 0, 3])) is none
}

test "a link is found in either direction" {
  path = route_of([5, 6, 7])
  expect path.before_any(keys_of([Link { from: 6, to: 7 }])) == route_of([5, 6])
  expect path.before_any(keys_of([Link { from: 6, to: 5 }])) == route_of([5])
  expect path.before_any(keys_of([Link { from: 5, to: 7 }])) is none
}

test "a bystander learns the way to both ends" {
  expect route_of([0, 1, 2, 3]).fragments(speaker: 1, listener: 9)
    == [route_of([9, 1, 0]), route_of([9, 1, 2, 3])]
}

test "a radio on the route learns fragments that don't come back to it" {
  expect route_of([0, 1, 2, 3, 4]).fragments(speaker: 1, listener: 3)
    == [route_of([3, 1, 0]), route_of([3, 1, 2]), route_of([3, 4])]
}
