import ./audit
import ./border { Layout }
import ./drawing
import ./grid { Point, Position }
import ./network { Link }
import ./reading
import ./rosette { Recipe, Symmetry }
import ./samples

fn key_of(design: Network, pitch: Pitch) -> Text {
  draw(Stencil.of(design, pitch), verdict.judge(design))
}

test "the key says impossible just if it traces a loop, and no traced loop closes" (seed: Int) {
  design = samples.scribble(seed)
  image = key_of(design, 10)
  traced = reading.polygons(image, "contradictions")
  expect image.contains(
    if traced.is_empty() { ">Not impossible" } else { ">Impossible: found {traced.size} loop" }
  )
  for trace in traced {
    steps = audit.follow(design, audit.corners_of(trace, 10))
    expect audit.end_of(steps.map(step => step.direction)) != Position {}
  }
}

test "each shape of loop has a card with its sum" {
  image = key_of(drawing.parse(samples.star), 10)
  expect image.count(">Loop ") == 1 and image.contains(">+3x +3y +3z = (3, 3, 3)<")
  expect not key_of(drawing.parse(samples.window), 10).contains(">Loop ")
}

fn expect_sound_key(design: Network, pitch: Pitch) {
  (stencil, judged) = (Stencil.of(design, pitch), verdict.judge(design))
  art = stencil.colored(Palette {}).document("Beam ornament")
  expect audit.check_key(draw(stencil, judged), art, design, pitch) == report.summary(judged)
}

test "the map and the cards agree with the ornament" (seed: Int, pitch: samples.SmallPitch) {
  expect_sound_key(samples.scribble(seed), pitch)
}

test "the map and the cards agree with a frame, whose bridges make loops of their own" {
  motif = drawing.parse(each(samples.triangle, samples.window, samples.star, "o---o"))
  expect_sound_key(border.repeat(motif, Layout { across: 3, down: 3, gap: each(0, 1, 4) }), 3)
}

type Copies = Int where 1 <= it <= 30

test "the map can be read, however wide or tall the border" (
  across: Copies,
  down: Copies,
  gap: samples.SmallGap,
  pitch: samples.SmallPitch,
) {
  for motif in [samples.triangle, samples.window] {
    design = border.repeat(drawing.parse(motif), Layout { across, down, gap })
    audit.expect_readable(key_of(design, pitch))
  }
}

test "a full lattice has every triangle traced, in both directions and at each size" {
  var lattice = Network {}
  for u in 0..8 {
    for v in 0..=u {
      corner = Point { u, v }
      lattice.links.extend([
        Link { from: corner, axis: :x },
        Link { from: corner.moved(:east), axis: :y },
        Link { from: corner.moved(:north_east), axis: :z },
      ])
    }
  }

  // A triangle of side n, ruled into cells, holds n(n + 2)(2n + 1) / 8 triangles.
  expect report.headline(verdict.judge(lattice)).starts_with("Impossible: found 170 loops")
  expect_sound_key(lattice, each(3, 4))
}

test "a large triangle isn't hidden by the shorter loops that share all of its beams" {
  design = rosette.generate(Recipe { seed: 19, symmetry: 6, radius: 5 })
  audit.expect_traces_apart(key_of(design, 4), 4)
}

test "nothing is hidden on the map of a large design" (
  seed: Int,
  symmetry: Symmetry,
  is_slender: Bool,
) {
  pitch = if is_slender { 4 } else { 3 }
  image = key_of(rosette.generate(Recipe { seed, symmetry, radius: 15 }), pitch)
  audit.expect_traces_apart(image, pitch)
  audit.expect_numbers_apart(image)
}

test "two numbers at one sharp corner don't cover each other" {
  design = rosette.generate(Recipe { seed: 319, symmetry: 3, radius: 5 })
  audit.expect_numbers_apart(key_of(design, each(4, 3)))
}

test "the smallest triangle isn't hidden by its own number" {
  audit.expect_numbers_apart(key_of(drawing.parse("  o\n / \\\no---o"), 3))
}

test "numbers shrink if there are more of them than there's room for" {
  family = report.families(verdict.judge(drawing.parse(samples.triangle)))[0]
  crowd: Html = "{badges(tracks_of(List.filled(7, family)), each(3, 4))}"
  expect crowd.xml().count("<circle") == 7 and not crowd.xml().contains("scale(0)")
  audit.expect_numbers_apart(crowd.xml())
}
