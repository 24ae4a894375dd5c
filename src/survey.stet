// Explores a network, to find its loops and a place in space for each node. The verdict module
// checks what's found here before it relies on it.
import ./grid { Position }
import ./network { Network, Node, Step }

pub data Survey {
  // Every loop of the network is a combination of these, and none of these is one of the others.
  loops: List<List<Step>> = [],
  // Where each node would be if the beams were assembled, leaving out one link of each loop.
  places: Map<Node, Position> = Map(),
  pieces: Int = 0,
}

fn shortest_walk(network: Network, from: Node, to: Node) -> List<Step> {
  var way_on = Map<Node, Step>(), queue = Deque<Node>()
  queue.push_back(to)
  while not way_on.has(from) {
    node = queue.pop_front() else panic("both nodes are in one piece")
    for step in network.steps_from(node) {
      next = network.arrival(step)
      if not way_on.has(next) {
        way_on[next] = step.reversed()
        queue.push_back(next)
      }
    }
  }

  var walk = List<Step>(), at = from
  while at != to {
    walk.push(way_on[at])
    at = network.arrival(way_on[at])
  }

  walk
}

// Assembles the network a link at a time, outward from one node of each piece. A link that reaches
// a node which is already there closes a loop, and we take the shortest, since it's the easiest to
// follow in the key.
pub fn explore(network: Network) -> Survey {
  var survey = Survey {}, assembled = Network { overpasses: network.overpasses }
  for link in network.links {
    root = network.departure(link.forward())
    if survey.places.has(root) { continue }
    survey.places[root] = Position {}
    survey.pieces += 1

    var queue = Deque<Node>()
    queue.push_back(root)
    while queue.pop_front() is some(node) {
      for step in network.steps_from(node) {
        if assembled.has(step) { continue }
        next = network.arrival(step)
        if survey.places.has(next) {
          survey.loops.push([step] + shortest_walk(assembled, next, node))
        } else {
          survey.places[next] = survey.places[node].moved(step.direction)
          queue.push_back(next)
        }

        assembled.links.add(step.link())
      }
    }
  }

  survey
}
