import ./drawing
import ./rosette { Recipe }
import ./samples
import ./verdict

test "one copy is the motif itself" (seed: Int) {
  motif = samples.scribble(seed)
  expect repeat(motif, Layout { across: 1, down: 1, gap: 3 }) == motif
}

test "copies in a strip touch, or are bridged across the gap" {
  motif = drawing.parse("  o\n / \\\no---o")
  expect repeat(motif, Layout { across: 3, down: 1, gap: 0 }) == drawing.parse("""
      o   o   o
     / \\ / \\ / \\
    o---o---o---o
    """)
  expect repeat(motif, Layout { across: 2, down: 1, gap: 2 }) == drawing.parse("""
      o           o
     / \\         / \\
    o---o-------o---o
    """)
}

test "a frame has copies only around its edge" {
  frame = repeat(drawing.parse(samples.star), Layout { across: 5, down: 4, gap: 1 })
  expect frame.overpasses.size == 14 * 6
}

type Few = Int where 1 <= it <= 3

test "a bridge never ends at an overpass" (seed: Int, across: Few, down: Few, room: Few) {
  design = repeat(samples.scribble(seed), Layout { across, down, gap: room - 1 })
  expect design.overpasses.all((at, _) => design.is_crossing(at))
}

test "the border of a generated motif is impossible, and in one piece" (
  seed: Int,
  across: Few,
  down: Few,
  room: Few,
) {
  motif = rosette.generate(Recipe { seed, symmetry: 2, radius: 3 })
  judged = verdict.judge(repeat(motif, Layout { across, down, gap: room - 1 }))
  expect judged.is_impossible() and judged.pieces == 1
}

test "even a single beam makes a frame" {
  motif = drawing.parse(each("o---o", "o\n \\\n  o", "  o\n /\no"))
  judged = verdict.judge(repeat(motif, Layout { across: 3, down: 3, gap: each(0, 1, 9) }))
  expect judged.has_loops and judged.pieces == 1
}
