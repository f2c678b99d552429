// Finds the routes by which data can reach a node of a directed graph, which may have cycles.

// Nodes are numbered from 0.
pub data Network {
  // For each node, the nodes that send it data.
  feeders: List<List<Size>>,
  // For each node, whether a route may go through it. Any node may begin or end one.
  passes: List<Bool>,
}

// The nodes that data visits, in order.
pub type Route = List<Size>

// Returns a shortest route to `goal` from each other node that's wanted and has one.
pub fn Network.routes_to(self, goal: Size, is_wanted: pure fn(Size) -> Bool) -> List<Route> {
  search = @search_from(goal)
  var routes = List<Route>()
  for start in search.reached {
    if start != goal and is_wanted(start) { routes.push(search.route_from(start, goal)) }
  }

  routes
}

data Search {
  // The nodes that have a route to the goal, nearest first.
  reached: List<Size>,
  // For each of those, the next node on its route. The goal's is itself.
  next: List<Size?>,
}

// Searches breadth first, against the flow of the data.
fn Network.search_from(self, goal: Size) -> Search {
  var reached: List<Size> = [goal]
  var next = List<Size?>.filled(@feeders.size, none)
  next[goal] = goal
  var done = 0
  while done < reached.size {
    node = reached[done]
    if node == goal or @passes[node] {
      for feeder in @feeders[node] {
        if next[feeder] is none {
          next[feeder] = node
          reached.push(feeder)
        }
      }
    }

    done += 1
  }

  Search { reached, next }
}

fn Search.route_from(self, start: Size, goal: Size) -> Route {
  var route: Route = [start], node = start
  while node != goal {
    node = @next[node] else panic("a route only visits nodes that were reached")
    route.push(node)
  }

  route
}
