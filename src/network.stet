// A design: the links of the grid that carry a beam, and where beams cross without joining.
import ./grid { Axis, Direction, Point, Sixths }
import ./plane { beside, has_beam_at, middle, place_of }
import ./space

// A beam that's one grid step long. It runs forward along its axis.
pub data Link { from: Point, axis: Axis }

pub fn Link.to(self) -> Point { @from.moved(@axis.forward()) }

pub fn Link.forward(self) -> Step { Step { from: @from, direction: @axis.forward() } }

pub fn Link.turned(self, sixths: Sixths) -> Link {
  claim middle(result) == plane.turned(middle(self), sixths)

  Step { from: @from.turned(sixths), direction: @axis.forward().turned(sixths) }.link()
}

// A walk along one link, in either of its directions.
pub data Step { from: Point, direction: Direction }

pub fn Step.to(self) -> Point { @from.moved(@direction) }

pub fn Step.reversed(self) -> Step { Step { from: @to(), direction: @direction.opposite() } }

pub fn Step.link(self) -> Link {
  Link { from: if @direction.sign > 0 { @from } else { @to() }, axis: @direction.axis }
}

pub fn walked_back(steps: [Step]) -> List<Step> { steps.reversed().map(step => step.reversed()) }

// Says whether a loop has most of what it encloses on its left.
pub fn is_counterclockwise(steps: [Step]) -> Bool {
  steps.sum(step => step.from.u * step.to().v - step.from.v * step.to().u) > 0
}

// The same loop, begun at the left end of its lowest row, which is always a corner.
pub fn from_lowest_corner(steps: [Step]) -> List<Step> {
  corner =
    steps.find_min_by(step => (-step.from.row(), step.from.column())) else panic("a loop has steps")
  steps[corner..] + steps[..corner]
}

// A place where links are fixed to each other. A point of the grid is one node, unless it's an
// overpass. That has a separate node for each axis, which `strand` names.
pub data Node { at: Point, strand: Axis? }

pub data Network {
  links: Set<Link> = Set(),
  overpasses: Map<Point, Axis> = Map(),  // the axis of the beam that's on top
}

pub fn Network.node(self, at: Point, axis: Axis) -> Node {
  Node { at, strand: if @overpasses.has(at) { axis } else { none } }
}

pub fn Network.has(self, step: Step) -> Bool {
  claim result
    == has_beam_at(@links, beside(place_of(step.from), step.direction.axis, step.direction.sign))

  @links.has(step.link())
}

pub fn Network.departure(self, step: Step) -> Node { @node(step.from, step.direction.axis) }

pub fn Network.arrival(self, step: Step) -> Node { @node(step.to(), step.direction.axis) }

// The directions in which beams leave a point.
pub fn Network.arms(self, at: Point) -> List<Direction> {
  claim result.size == plane.arm_count(@links, place_of(at))
  claim result
    == Direction.all.filter(way => has_beam_at(@links, beside(place_of(at), way.axis, way.sign)))

  Direction.all.filter(direction => @has(Step { from: at, direction }))
}

// Says whether two or three beams run straight through a point, and no beam ends there.
pub fn Network.is_crossing(self, at: Point) -> Bool {
  claim if result {
    any axis: Axis { plane.crosses_at(@links, place_of(at), axis) }
  }

  arms = @arms(at)
  if arms.size < 4 or not arms.all(arm => arms.has(arm.opposite())) { return false }

  // These steps keep the search short.
  prove every way: Direction {
    arms.has(way) == has_beam_at(@links, beside(place_of(at), way.axis, way.sign))
  }

  prove every axis: Axis { arms.has(axis.forward()) == arms.has(axis.backward()) }
  proof plane.balanced_arms_cross(@links, place_of(at))
  true
}

pub fn Network.steps_from(self, node: Node) -> List<Step> {
  steps = @arms(node.at).map(direction => Step { from: node.at, direction })
  steps.filter(step => @departure(step) == node)
}

// Every point of the grid that a beam touches.
pub fn Network.points(self) -> Set<Point> {
  claim every link in @links {
    result.has(link.from)
      and any end in result { space.is_one_step(link.from, link.axis.forward(), end) }
  }

  claim every at: Point { result.has(at) or plane.arm_count(@links, place_of(at)) == 0 }

  var points = Set<Point>()
  for link in @links { points.extend([link.from, link.to()]) }
  points
}
