// Explores a network, to find its loops and a place in space for each node. The verdict module
// checks what's found here before it relies on it.
import ./grid { Direction, Point, Position }
import ./network { Link, Network, Node, Step, from_lowest_corner, is_counterclockwise }

pub data Survey {
  // Every loop of the network is a combination of these, and none of these is one of the others.
  loops: List<List<Step>> = [],
  // Where each node would be if the beams were assembled, leaving out one link of each loop.
  places: Map<Node, Position> = Map(),
  pieces: Int = 0,
}

fn shortest_walk(network: Network, from: Node, to: Node) -> List<Step> {
  var way_on = Map<Node, Step>(), queue = Deque<Node>()
  queue.push_back(to)
  while not way_on.has(from) {
    node = queue.pop_front() else panic("both nodes are in one piece")
    for step in network.steps_from(node) {
      next = network.arrival(step)
      if not way_on.has(next) {
        way_on[next] = step.reversed()
        queue.push_back(next)
      }
    }
  }

  var walk = List<Step>(), at = from
  while at != to {
    walk.push(way_on[at])
    at = network.arrival(way_on[at])
  }

  walk
}

// Assembles the network a link at a time, outward from one node of each piece. A link that reaches
// a node which is already there closes a loop, and we take the shortest, since it's the easiest to
// follow in the key.
pub fn explore(network: Network) -> Survey {
  var survey = Survey {}, assembled = Network { overpasses: network.overpasses }
  for link in network.links {
    root = network.departure(link.forward())
    if survey.places.has(root) { continue }
    survey.places[root] = Position {}
    survey.pieces += 1

    var queue = Deque<Node>()
    queue.push_back(root)
    while queue.pop_front() is some(node) {
      for step in network.steps_from(node) {
        if assembled.has(step) { continue }
        next = network.arrival(step)
        if survey.places.has(next) {
          survey.loops.push([step] + shortest_walk(assembled, next, node))
        } else {
          survey.places[next] = survey.places[node].moved(step.direction)
          queue.push_back(next)
        }

        assembled.links.add(step.link())
      }
    }
  }

  survey
}

// The step after this one, for someone who keeps their left hand on the beams' edge.
fn leftmost_after(network: Network, step: Step) -> Step {
  back = Int(step.direction.opposite())
  network.steps_from(network.arrival(step))
      .max_by(next => (Int(next.direction) - back).floor_mod(6))
    else panic("there's always the way back")
}

// The loops around the design's openings, which are those that the eye picks out.
pub fn openings(network: Network) -> List<List<Step>> {
  var found = List<List<Step>>(), walked = Set<Step>()
  for link in network.links {
    for first in [link.forward(), link.forward().reversed()] {
      var trail = Map<Node, Step>(), step = first
      while walked.add(step) {
        trail[network.departure(step)] = step

        // A trail that meets itself has gone around an opening, a dead end or an outline.
        if trail.position(network.arrival(step)) is some(start) {
          steps = List.filled_by(trail.size - start, i => trail.value_at(start + i))
          for each in steps { trail.swap_remove(network.departure(each)) }
          crosses_itself = Set.of(steps.map(each => each.from)).size < steps.size
          if is_counterclockwise(steps) and not crosses_itself { found.push(steps) }
        }

        step = leftmost_after(network, step)
      }
    }
  }

  found
}

// This is the same for a loop wherever it starts, and whichever way it's walked.
fn fingerprint(steps: [Step]) -> List<Link> {
  steps.map(step => step.link()).sorted_by(link => (link.from.u, link.from.v, Int(link.axis)))
}

// The points at which a walk can turn from one direction to another.
fn corners_by_turn(network: Network) -> Map<(Direction, Direction), List<Point>> {
  var corners = Map<(Direction, Direction), List<Point>>()
  for point in network.points() {
    if network.overpasses.has(point) { continue }
    arms = network.arms(point)
    for behind in arms {
      for ahead in arms {
        if ahead.axis != behind.axis {
          corners.get_or_insert((behind.opposite(), ahead), []).push(point)
        }
      }
    }
  }

  corners
}

// The steps of a route, or none if the beams don't go that way.
fn follow(network: Network, start: Point, route: [Direction]) -> List<Step>? {
  var steps = List<Step>(), at = network.node(start, route[0].axis)
  for direction in route {
    step = Step { from: at.at, direction }
    if not network.has(step) or network.departure(step) != at { return none }
    steps.push(step)
    at = network.arrival(step)
  }

  steps
}

// One triangle of each size that the network has. The others are copies of these, whichever way
// they point.
pub fn triangles(network: Network) -> List<List<Step>> {
  var by_size = Map<Int, List<Step>>()
  for left in network.points() {
    if network.overpasses.has(left) { continue }

    // Two sides grow from the left corner, and the third has to lead from the level one's end.
    for (slope, across) in [
      (Direction.north_east, Direction.north_west),
      (:south_east, :south_west),
    ] {
      var size = 0
      while network.has(Step { from: left.moved(:east, size), direction: :east })
          and network.has(Step { from: left.moved(slope, size), direction: slope }) {
        size += 1
        turn = Step { from: left.moved(:east, size), direction: across }
        if by_size.has(size) or not network.has(turn) { continue }
        route = [:east, across, slope.opposite()].flat_map(side => List.filled(size, side))
        if follow(network, left, route) is some(steps) { by_size[size] = steps }
      }
    }
  }

  by_size.values()
}

// Every loop of the network that has the shape of one of these, once each. Without the copies, the
// key would mark a triangle and leave out its twin, as if that one were sound.
pub fn with_copies(network: Network, loops: [List<Step>]) -> List<List<Step>> {
  corners = corners_by_turn(network)
  var found = Map<List<Link>, List<Step>>()
  for original in loops {
    if found.has(fingerprint(original)) { continue }
    for sixths in 0..6 {
      route = from_lowest_corner(original).map(step => step.direction.turned(sixths))
      starts = corners.get((route[route.size - 1], route[0])) else continue
      for start in starts {
        if follow(network, start, route) is some(steps) {
          _ = found.get_or_insert(fingerprint(steps), steps)
        }
      }
    }
  }

  found.values()
}
