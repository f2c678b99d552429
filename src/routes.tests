fn network_of(edges: [(Size, Size)], blocked: [Size] = []) -> Network {
  var feeders = List.filled(5, List<Size>())
  for (from, to) in edges { feeders[to].push(from) }
  Network { feeders, passes: List.filled_by(5, node => not blocked.has(node)) }
}

fn Network.wanted_routes_to(
  self,
  goal: Size,
  is_wanted: pure fn(Size) -> Bool,
) -> List<NumberedRoute> {
  @routes_to(goal, @sources_of(goal, is_wanted))
}

test "a route follows the direction of the data" {
  network = network_of([(0, 1), (1, 2), (2, 3)])
  expect network.wanted_routes_to(2, _ => true) == [[1, 2], [0, 1, 2]]
  expect network.wanted_routes_to(2, node => node == 0) == [[0, 1, 2]]
}

test "a node that doesn't pass data on can only begin or end a route" {
  network = network_of([(0, 1), (1, 2), (2, 3)], blocked: [1, 3])
  expect network.wanted_routes_to(3, _ => true) == [[2, 3], [1, 2, 3]]
}

test "the shortest route that isn't blocked is found" {
  edges: List<(Size, Size)> = [(0, 1), (1, 2), (2, 4), (0, 3), (3, 4)]
  expect network_of(edges).wanted_routes_to(4, node => node == 0) == [[0, 3, 4]]
  expect network_of(edges, blocked: [3]).wanted_routes_to(4, node => node == 0) == [[0, 1, 2, 4]]
}

test "cycles are followed once" {
  network = network_of([(0, 1), (1, 0), (1, 2), (2, 0), (2, 2)])
  expect network.wanted_routes_to(2, _ => true) == [[1, 2], [0, 1, 2]]
}
