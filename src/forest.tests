import ./samples { network_of }

test "heights are carried along observations in either direction" {
  forest = Forest(network_of([none, 100, none], [(0, 1, 30, 1), (0, 2, 5, 1)]))
  expect forest.places.map(place => place.provisional) == [70, 100, 75]
  expect forest.is_tied == [true, true, true]
  expect forest.order == [1, 0, 2]
}

test "a fixed marker keeps its height, whatever was measured" {
  forest = Forest(network_of([100, 200], [(0, 1, 7, 1)]))
  expect forest.places.map(place => place.provisional) == [100, 200]
}

test "a part without a fixed marker is walked, but isn't tied" {
  forest = Forest(network_of([none, none, 100, none], [(1, 0, 30, 1)]))
  expect forest.is_tied == [false, false, true, false]
  expect forest.places.map(place => place.is_root) == [true, false, true, true]
  expect forest.places[1].provisional == -30
}
