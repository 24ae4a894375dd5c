# Notes

## Open questions about the spec
There are none.

## Rules that must always hold
1. My design is called impossible only if the key shows a loop, made of beams in my picture, that
   misses its own start in space by a whole number of steps other than zero. If my design has such a
   loop, I'm told so.
2. Every small triangle in the picture shows at most one face, in one of three tones.
3. Every corner looks as real square beams would look, if they were joined that way.
4. A generated design always has an impossible loop, and the symmetry that I asked for.
5. The same drawing, or the same seed, with the same options gives the same files. A generated
   design and its unedited drawing get the same verdict, with the same loops marked.
6. Every triangle of joined beams in my design is traced on the key, and counted once.
7. On the key, I can see every beam, whatever my colors and however large my frame.
8. On a sheet, nothing is painted in my margin or in the clear area that I'm told of, and the frame
   keeps to my band and slack, however wide the ink is. The picture prints at true size, to within
   0.05 mm.
9. The verdict and the key are about the very frame that's on my sheet.
10. With `--ink-width`, every edge on my sheet prints at the width that I gave, to within 0.005 mm,
    and is never wider than a quarter of a beam.
11. My files are safe. No run saves a drawing over a file that holds something else, or writes a
    picture through a link in its place or over the drawing's file that I named. A run that's
    refused leaves my files and folders as they were. The one exception is a refusal over a
    drawing's file or a link whose reason can't be seen until the run has made its folder or saved
    its drawing. README.md says what may then be left.

## Other rules

### Motifs and borders
- The spec's "bridge" has two kinds: an *overpass* is a beam that passes over another, and a
  *bridge* ties two motifs together.
- Where three beams cross without joining, the two lower ones follow the top one in the order x, y,
  z, x.
- A generated motif may have more symmetry than was asked for. At a small radius, different seeds
  can give the same motif.
- Symmetry is that of the motif's network, and not of a border made from it. The shading doesn't
  turn with it, since the light stays put.
- Copies are spaced by the rectangle around the motif, rounded up to whole steps across and to an
  even number of rows down. Neighbors that don't touch are tied by the shortest bridge, or by the
  two outermost if several are as short. A bridge keeps off overpasses, and inside the rectangle
  around its pair. The outermost are those that lie farthest to each side on average.
- Where two bridges tie, being as short and as far out, a seed's border takes the one that its
  drawing gets.
- Sizes and counts on the command line stop at a million, which keeps coordinates from overflowing.
  Memory may run out sooner.

### The verdict and the key
- The verdict is about the whole border, bridges included.
- An overpass alone never makes a design impossible, so a weave with no bad loop is "Not
  impossible".
- A design has far too many loops to list. Besides the triangles, the key tries the loop around each
  opening, and a set of short loops from which all others can be combined. It marks those that don't
  close, and every copy of them. So an impossible loop that isn't marked may be shorter than one
  that is.
- Loops are listed as one shape if one can be moved and turned onto the other. The printed sum is
  that of the copy which has the number in the key.
- Copies of one shape are traced in one lane. All of the traces get thinner if the shapes that share
  a beam take more than three lanes.
- A number on the key's map covers less than half of any loop. Numbers are smaller at `--length 3`,
  and wherever a loop has no room for one.
- On a wide page, the heading and the two columns of cards are at the left. A loop around a whole
  frame is a hairline on its card, and is read on the map.

### Sheets
- A length in millimeters is plain digits, with or without a point and one more digit. So `.5`,
  `10.50` and `1e2` are refused. So are `a4` and `594X420`. An ink width may have two digits after
  the point, so `0.50` is allowed, and `0.500` isn't.
- The default band and slack aren't rounded, so on A1 they're 74.25 and 5.94 mm.
- A frame that's exactly at its band or its slack fits.
- A beam width that's halfway between two hundredths is rounded up.
- If no frame fits a run that has `--ink-width`, the message names it, with `--band` and `--slack`.
- A sheet's options are checked before the drawing is read, so if both are wrong, the run exits 2.
  But it takes a drawing to tell whether a frame fits, and how wide its beams are.

### Files
- Runs into one folder take turns.
- A run that's cut short may leave an ornament with no key, but never with another design's key.
- `--drawing` also refuses a folder, a device such as /dev/stdout, and a link that leads to no file.
- Links are checked before the drawing is read, so a name that leads to an earlier picture exits 2,
  and isn't a mistake in a drawing.
- `draw -` names no file, so it doesn't notice if standard input comes from one of the pictures.
- A picture that's a hard link to some other file is replaced, and that file keeps what it held.
