// Finds the routes by which data can reach a node of a directed graph, which may have cycles.

// Nodes are numbered from 0.
pub data Network {
  // For each node, the nodes that send it data.
  feeders: List<List<Size>>,
  // For each node, whether a route may go through it. Any node may begin or end one.
  passes: List<Bool>,
}

// The nodes that data visits, in order.
pub type NumberedRoute = List<Size>

// Data can move from one node straight to the other.
pub spec fn Network.feeds(self, from: Int, to: Int) -> Bool {
  0 <= to < @feeders.size and any feeder in @feeders[to] { feeder == from }
}

pub spec fn Network.lets_through(self, node: Int) -> Bool {
  0 <= node < @passes.size and @passes[node]
}

// A route may go through its goal on the way, since it could have ended there.
pub spec fn Network.is_route(self, route: [Size], goal: Int) -> Bool {
  route.size >= 1 and route[route.size - 1] == goal and every i in 1..route.size {
    @feeds(route[i - 1], route[i]) and (route[i] == goal or @lets_through(route[i]))
  }
}

// Makes each of `senders` feed `hub`, and `hub` feed each of `receivers`.
pub fn Network.add_hub(edit self, hub: Size, senders: [Size], receivers: [Size]) {
  claim @passes == old @passes
  claim every from: Int {
    every to: Int {
      @feeds(from, to)
        == ((old self).feeds(from, to)
          or (to == hub and senders.any(node => node == from))
          or (from == hub and receivers.any(node => node == to)))
    }
  }

  @feeders[hub].extend(senders)
  for receiver in receivers { @feeders[receiver].push(hub) }
}

pub spec fn Network.has_route(self, start: Int, goal: Int) -> Bool {
  any route: NumberedRoute { @is_route(route, goal) and route[0] == start }
}

// Returns each other node that's wanted and has a route to `goal`, nearest first.
pub fn Network.sources_of(self, goal: Size, is_wanted: pure fn(Size) -> Bool) -> List<Size> {
  claim every node in result { @has_route(node, goal) and node != goal and is_wanted(node) }
  claim every route: NumberedRoute {
    if @is_route(route, goal) and route[0] != goal and is_wanted(route[0]) { result.has(route[0]) }
  }

  search = @search_from(goal)
  prove every route: NumberedRoute {
    if @is_route(route, goal) { search.reached.has(route[0]) }
  } by {
    no_route_is_missed(self, search.next, route, goal, 0)
  }

  search.reached.filter(node => node != goal and is_wanted(node))
}

// Returns a shortest route to `goal` from each of `starts`, which must all have one.
pub fn Network.routes_to(self, goal: Size, starts: [Size]) -> List<NumberedRoute> {
  claim result.size == starts.size
  claim every at, route in result { @is_route(route, goal) and route[0] == starts[at] }

  search = @search_from(goal)
  starts.map(start => @route_from(search.next, start, goal))
}

data Search {
  // The nodes that have a route to the goal, nearest first.
  reached: List<Size>,
  // For each of those, the next node on its route. The goal's is itself.
  next: List<Size?>,
}

spec fn is_reached(next: [Size?], node: Int) -> Bool {
  0 <= node < next.size and next[node] is not none
}

// Each node but the goal points to one that it feeds, and that a route may go on to.
spec fn Network.points_onward(self, next: [Size?], goal: Int) -> Bool {
  every node in 0..next.size {
    if node != goal and next[node] is some(after) {
      @feeds(node, after) and (after == goal or @lets_through(after))
    }
  }
}

// If a route may go on to this node, then all that feed it have been reached.
spec fn Network.is_explored(self, next: [Size?], node: Int, goal: Int) -> Bool {
  if 0 <= node < @feeders.size and (node == goal or @lets_through(node)) {
    every feeder in @feeders[node] { is_reached(next, feeder) }
  } else {
    true
  }
}

spec fn Network.is_exhausted(self, next: [Size?], goal: Int) -> Bool {
  is_reached(next, goal) and every node in 0..next.size {
    if next[node] is not none { @is_explored(next, node, goal) }
  }
}

// It has a route that's no longer than this list, so a proof knows that one fits a NumberedRoute.
spec fn Network.has_route_within(self, start: Int, goal: Int, reached: [Size]) -> Bool {
  any route: NumberedRoute {
    @is_route(route, goal) and route[0] == start and route.size <= reached.size
  }
}

// Searches breadth first, against the flow of the data.
fn Network.search_from(self, goal: Size) -> Search {
  claim @points_onward(result.next, goal)
  claim @is_exhausted(result.next, goal)
  claim every node in result.reached { @has_route(node, goal) }
  claim every node in 0..result.next.size {
    if result.next[node] is not none { result.reached.has(node) }
  }

  var reached: List<Size> = [goal]
  var next = List<Size?>.filled(@feeders.size, none)
  next[goal] = goal
  var done = 0
  proof is_a_start(self, [goal], goal, reached)
  while done < reached.size {
    invariant every each in reached { @has_route_within(each, goal, reached) }

    // The nodes before `done` are explored, so all of them are once the queue runs out.
    invariant every i in 0..done { @is_explored(next, reached[i], goal) }

    node = reached[done]
    if node == goal or @passes[node] {
      for at, feeder in @feeders[node] {
        invariant every other in 0..next.size {
          if next[other] is not none { reached.has(other) }
        }

        invariant every i in 0..at { is_reached(next, @feeders[node][i]) }

        if next[feeder] is none {
          next[feeder] = node
          reached.push(feeder)
          proof a_feeder_has_a_route(self, feeder, node, goal, reached)
        }
      }
    }

    done += 1
  }

  Search { reached, next }
}

fn Network.route_from(self, next: [Size?], start: Size, goal: Size) -> NumberedRoute {
  proved require @points_onward(next, goal)
  claim @is_route(result, goal) and result[0] == start

  var route: NumberedRoute = [start], node = start
  while node != goal {
    node = next[node] else panic("a route only visits nodes that were reached")
    route.push(node)
  }

  route
}

// Goes back along the route from its goal.
proof fn no_route_is_missed(network: Network, next: [Size?], route: [Size], goal: Int, at: Int) {
  require network.is_exhausted(next, goal), at >= 0
  claim if network.is_route(route, goal) and at < route.size { is_reached(next, route[at]) }
  decreases route.size - at

  if at + 1 < route.size { no_route_is_missed(network, next, route, goal, at + 1) }
}

proof fn is_a_start(network: Network, route: NumberedRoute, goal: Int, reached: List<Size>) {
  require network.is_route(route, goal), route.size <= reached.size
  claim network.has_route_within(route[0], goal, reached)
}

proof fn a_feeder_has_a_route(
  network: Network,
  feeder: Size,
  node: Int,
  goal: Int,
  reached: List<Size>,
) {
  require reached.size > 0, network.has_route_within(node, goal, reached[1..])
  require network.feeds(feeder, node), node == goal or network.lets_through(node)
  claim network.has_route_within(feeder, goal, reached)

  prove every route: NumberedRoute {
    if network.is_route(route, goal) and route[0] == node and route.size < reached.size {
      network.has_route_within(feeder, goal, reached)
    }
  } by {
    is_a_start(network, [feeder] + route, goal, reached)
  }
}
