// Why a border keeps its motif's loops. Only a new overpass could cut one. But each overpass is
// strictly inside the rectangle around its copy, and no two of those rectangles overlap.
part of border

spec fn column_of(point: Point) -> Int { 2 * point.u - point.v }

spec fn encloses(extent: Extent, motif: Network) -> Bool {
  every link in motif.links {
    every sign in [-1, 1] {
      extent.covers(plane.beside(plane.middle(link), link.axis, sign))
    }
  }
}

spec fn has_overpasses_inside(extent: Extent, motif: Network) -> Bool {
  every at, _ in motif.overpasses { column_of(at) > extent.left and -at.v > extent.top }
}

// The offset is rightward or downward, and takes a copy off the first one if it moves it at all.
spec fn clears(extent: Extent, offset: Point) -> Bool {
  column_of(offset) >= 0
    and offset.v <= 0
    and (offset == grid.origin
      or column_of(offset) >= extent.right - extent.left
      or -offset.v >= extent.bottom - extent.top)
}

// The design has no overpass on the first copy but the motif's own.
spec fn spares(design: Network, motif: Network, extent: Extent) -> Bool {
  every at, _ in design.overpasses {
    motif.overpasses.has(at) or not extent.covers(plane.place_of(at))
  }
}

proof fn overpasses_are_inside(extent: Extent, motif: Network) {
  require encloses(extent, motif)

  claim if plane.overpasses_are_crossings(motif) { has_overpasses_inside(extent, motif) }
}

proof fn loops_are_kept(design: Network, motif: Network, extent: Extent, steps: [Step]) {
  require encloses(extent, motif), every link in motif.links { design.links.has(link) }

  claim if spares(design, motif, extent) and is_loop(motif, steps) { is_loop(design, steps) }

  if spares(design, motif, extent) and is_loop(motif, steps) {
    prove every step in steps { extent.covers(plane.place_of(step.from)) }
    prove every step in steps { space.is_on_beam(design, step) }
  }
}
