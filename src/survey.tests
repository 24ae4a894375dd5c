import ./drawing
import ./samples

test "beams that only pass over each other are separate pieces" {
  star = explore(drawing.parse(samples.star))
  expect star.pieces == 2
  expect star.loops.map(steps => steps.size) == [9, 9]
}

test "the loops of a lattice are its smallest cells" {
  lattice = explore(drawing.parse("""
        o---o---o
       /   /   /
      o---o---o
     /   /   /
    o---o---o
    """))
  expect lattice.loops.map(steps => steps.size) == [4, 4, 4, 4]
}

test "there are as many loops as Euler's formula says, and none repeats a node" (seed: Int) {
  design = samples.scribble(seed)
  survey = explore(design)
  expect survey.loops.size == design.links.size - survey.places.size + survey.pieces
  for steps in survey.loops {
    expect Set.of(steps.map(step => design.departure(step))).size == steps.size
  }
}

test "each opening is found, without the outline or the dead ends" {
  design = drawing.parse("""
          o-------o
         / \\       \\
        /   \\       \\
       /     \\       \\
      o---o   o-------o
     /         \\
    o-----------o---o
    """)
  expect openings(design).map(steps => steps.size).sorted() == [8, 9]
}

test "a design with no overpass has an opening for each independent loop" (seed: Int) {
  design = Network { links: samples.scribble(seed).links }
  expect openings(design).size == explore(design).loops.size
}
