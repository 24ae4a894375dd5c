// Builds and judges the border that a plan calls for, and makes all that a run saves and prints.
import ./border
import ./fitting { Frame }
import ./key
import ./network { Network, Step }
import ./ornament { Stencil }
import ./plan { Plan, stays_impossible }
import ./poster
import ./report
import ./space { is_displaced_by, is_loop }
import ./verdict { Verdict }

pub data Artwork { ornament_svg: Text, key_svg: Text, summary: Text }

// Each loop that it lists is a contradiction, and if it lists none, every loop closes.
spec fn is_right_about(judged: Verdict, design: Network) -> Bool {
  (every found in judged.contradictions { verdict.is_contradiction(design, found) })
    and every steps: [Step] {
      if is_loop(design, steps) { judged.is_impossible() or is_displaced_by(steps, 0) }
    }
}

// The image has the stencil's design in the plan's colors, on a sheet if the plan has one.
spec fn is_ornament_for(image: Str, stencil: Stencil, plan: Plan) -> Bool {
  if plan.placement is :on_sheet(_) {
    any poster.draw(design, pitch, palette, _) returned sheet_svg {
      image == sheet_svg
        and identical(design, stencil.design)
        and pitch == stencil.pitch
        and identical(palette, plan.palette)
    }
  } else {
    image == stencil.colored(plan.palette).document("Beam ornament")
  }
}

pub fn make(plan: Plan) -> Artwork {
  // The border is the plan's, and so is the frame that's drawn and whose sizes are printed.
  claim before border.repeat(motif, layout) {
    identical(motif, plan.motif) and layout == plan.placement.layout()
  }

  claim before poster.draw(_, _, _, frame) { plan.placement == :on_sheet(frame) }
  claim before Frame.summary(frame) { plan.placement == :on_sheet(frame) }

  // The key and its verdict are about that whole border.
  claim before key.draw(stencil, judged) {
    last border.repeat returned design
      and identical(stencil, Stencil.of(design, plan.pitch))
      and is_right_about(judged, design)
      and if stays_impossible(plan.motif) { judged.is_impossible() }
  }

  // The two pictures are that key, and the ornament of the same design.
  claim any key.draw(stencil, _) returned image {
    result.key_svg == image and is_ornament_for(result.ornament_svg, stencil, plan)
  }

  design = border.repeat(plan.motif, plan.placement.layout())

  // The border keeps the motif's loops, so the verdict has one to find.
  prove if stays_impossible(plan.motif) { space.has_impossible_loop(design) }
  judged = verdict.judge(design)

  stencil = Stencil.of(design, plan.pitch)
  (ornament_svg, sizes) = match plan.placement {
    :no_sheet(_) => (stencil.colored(plan.palette).document("Beam ornament"), "")
    :on_sheet(frame) =>
      (poster.draw(design, plan.pitch, plan.palette, frame), "{frame.summary()}\n")
  }

  Artwork {
    ornament_svg,
    key_svg: key.draw(stencil, judged),
    summary: sizes + report.summary(judged),
  }
}
