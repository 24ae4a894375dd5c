# Notes

## Open questions about the spec
- **May a seed's border change a bridge, to match its drawing's?** Where two bridges are as short and
  as far out, `generate` and `draw` used to pick differently, and the choice can change the loops.
  `generate --seed 396 --symmetry 2 --radius 4 --across 2 --down 2 --gap 0` is an example. There the
  ornament can't both look as it did and have `draw`'s verdict. Rules 1 and 14 come first, so it has
  `draw`'s bridge. The motif is unchanged. This affected 34 of 20,000 frames that were tried, most
  of them with `--symmetry 2 --gap 0`.

## Rules that must always hold
1. My design is called impossible only if the key shows a loop, made of beams in my picture, that
   misses its own start in space by a whole number of steps other than zero.
2. If my design has such a loop, I'm told so.
3. Every small triangle in the picture shows at most one face, in one of three tones.
4. Every corner looks as real square beams would look, if they were joined that way.
5. A generated design always has an impossible loop, and the symmetry that I asked for.
6. The same drawing, or the same seed, with the same options gives the same files.
7. Saving a drawing never replaces a file that holds something else, and a run that's refused for a
   drawing's file or a link leaves my folders as they were. The exception is a reason that can't be
   seen until the run has made its folder or saved its drawing. README.md says what may then be left.
8. Every triangle of joined beams in my design is traced on the key, and counted once.
9. On a sheet, nothing is painted in my margin or in the clear area that I'm told of, and the frame
   keeps to my band and slack, however wide the ink is. The picture prints at true size, to within
   0.05 mm.
10. The verdict and the key are about the very frame that's on my sheet.
11. A run that's refused over its sheet makes no folder, saves no drawing, and leaves an earlier
    ornament and key alone.
12. With `--ink-width`, every edge on my sheet prints at the width that I gave, to within 0.005 mm,
    and is never wider than a quarter of a beam.
13. No run writes a picture through a link in its place, or over the drawing's file that I named.
14. A generated design and its unedited drawing get the same verdict, with the same loops marked.
15. On the key, I can see every beam, whatever my colors and however large my frame.

## Other rules
- The spec's "bridge" has two kinds: an *overpass* is a beam that passes over another, and a
  *bridge* ties two motifs together.
- An overpass alone never makes a design impossible, so a weave with no bad loop is "Not
  impossible".
- A design has far too many loops to list. Besides the triangles, the key tries the loop around each
  opening, and a set of short loops from which all others can be combined. It marks those that don't
  close, and every copy of them. A loop of another shape that isn't marked may be impossible too,
  even if it's shorter than one that is.
- Loops are listed as one shape if one can be moved and turned onto the other. The printed sum is
  that of the copy which has the number in the key.
- In the key, loops of different shapes run side by side where they share a beam. All of the traces
  get thinner if that takes more than three lanes. Copies of one shape share a lane.
- On a key whose page has grown wider, the heading and the two columns of cards stay at the left.
  A card doesn't grow, so a loop around a whole frame is a hairline there, and is read on the map.
- No number on the key's map covers another, or as much as half of a loop. Numbers are smaller at
  `--length 3`, and wherever a loop has no room for one.
- Where three beams cross without joining, the two lower ones follow the top one in the order x, y,
  z, x.
- A generated motif is in one piece, and may have more symmetry than was asked for. At a small
  radius, different seeds can give the same motif.
- Symmetry is that of the motif's network, and not of a border made from it. The shading doesn't
  turn with it, since the light stays put.
- Copies are spaced by the rectangle around the motif, rounded up to whole steps across and to an
  even number of rows down. Neighbors that don't touch are tied by the shortest bridge, or by the
  two outermost if several are as short. A bridge keeps off overpasses, and inside the rectangle
  around its pair. The outermost are those that lie farthest to each side on average.
- The verdict is about the whole border, bridges included.
- Sizes and counts on the command line stop at a million, which keeps coordinates from overflowing.
  Memory may run out sooner.
- A run that's cut short may leave an ornament with no key, but never with another design's key.
- `--drawing` also refuses a folder, a device such as /dev/stdout, and a link that leads to no file.
- Links are checked before the drawing is read, so a name that leads to an earlier picture exits 2,
  and isn't a mistake in a drawing.
- `draw -` names no file, so it doesn't notice if standard input comes from one of the pictures.
- A picture that's a hard link to some other file is replaced, and that file keeps what it held.
- Runs into one folder take turns.
- A length in millimeters is plain digits, with or without a point and one more digit. So `.5`,
  `10.50` and `1e2` are refused. So are `a4` and `594X420`. An ink width may have two digits after
  the point, so `0.50` is allowed, and `0.500` isn't.
- The default band and slack aren't rounded, so on A1 they're 74.25 and 5.94 mm.
- A frame that's exactly at its band or its slack fits.
- A beam width that's halfway between two hundredths is rounded up.
- A frame is measured with the ink that it's printed in. So `--ink-width` can change the beams'
  width, the clear area and the counts that are chosen, and whether any frame fits.
- Ink that's exactly a quarter of a beam is allowed.
- If no frame fits a run that has `--ink-width`, the message names it, with `--band` and `--slack`.
- A sheet's options are checked before the drawing is read, so if both are wrong, the run exits 2.
  But it takes a drawing to tell whether a frame fits, and how wide its beams are.
