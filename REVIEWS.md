# Reviews

## 2027-01-08, at 13068a3

**No bug was found.**

### What was tried, on the built program
- About 5,500 random drawings, with overpasses, loose ends and separate pieces. Each verdict and
  each count of triangles agreed with a separately written model.
- Each of those on a random sheet, most with `--ink-width`. The model agreed on the frame, or on the
  refusal. The 3,800 saved sheets were measured for true size, margin, slack, clear area and ink
  width, and each had the key and verdict that its counts give with no sheet.
- 720 generated motifs, saved and drawn again, alone and as frames. The edges always matched.
- Ink at 0.05, at 5, at exactly a quarter of a beam, and just past each. Odd numbers, colors and
  paths, the most extreme seeds, CRLF, a byte order mark, and a drawing cut short or given twice.
- Links, eight runs at once for one folder and one drawing's file, and a run killed while busy.
- Large runs: 200 x 200 on a 10 m sheet took 2 s, `--radius 300` took 5 s, and the slowest, a dense
  drawing at 31 x 45 on A0, took 7 s. A sheet and a key were looked at in a browser.

### For the owner to decide
README.md or NOTES.md allows each of these, but they could hurt a user. The worst is first.

1. **A link can still cost you a drawing.** With a drawing in `art/mine.txt`, run
   `ln -s mine.txt art/ornament.svg`, and then `draw art/mine.txt -o art`. It exits 0 with no
   warning, and mine.txt now holds the picture. The same happens if the drawing's name is a link to
   `art/key.svg`. Should such a run be refused?
2. **One design can get two different keys.**
   `generate --seed 43 --symmetry 2 --radius 2 --drawing m.txt -o art` finds 14 loops in 4 shapes.
   Then `draw m.txt -o art` finds 12 in 3, so two impossible loops lose their marks with nothing
   edited. The count changed for 40 of the 720 motifs, and for 169 of their 3 x 3 frames. Should the
   marks depend on the design alone?
3. **Changing the ink can change the poster's layout.** The triangle on A1 is 8 x 10 with beams of
   6.10 mm, with the usual ink or `--ink-width 0.35`. With `--ink-width 0.25` it's 7 x 9, with beams
   of 6.87 mm. The new counts are printed. Is that wanted for a series of posters?
4. **A failed write isn't undone.** If ornament.svg can't be replaced, as when it's a link that
   leads out of the folder, the run exits 2 but has already removed the earlier key. And
   `generate --drawing missing/m.txt -o new` exits 2 and leaves an empty `new`.

### What README.md calls proved
In a scratch copy, `stet prove` still passed with all of these slips at once:
- `--band` and `--slack` were swapped;
- the clear area was printed with its width and height swapped;
- every sheet with more than five copies across was refused, though its frame fit;
- a drawing could be named key.svg, and so be replaced by the key;
- the headline said "Not impossible" for an impossible design.

The committed program has none of them. README.md now says that these jobs are only tested.

## 2027-01-08, second review, at 9b3b5f2

**One small bug was found.** It loses no data, and gives no wrong picture or verdict.

### The bug: an output folder whose path ends in `/.` is refused
- **Input:** `draw examples/triangle.txt -o art/.`, whether or not `art` is there already. A script
  gets such a path from `-o "$PWD/$(dirname motif.txt)"`. `generate` does the same.
- **Right answer:** exit 0, with both pictures in `art`. README.md says that a run writes them into
  the folder that `-o` names, and this one can be written. `-o .`, `-o art/./` and `-o art/sub/..`
  all work.
- **What it did:** it exited 2 with no pictures, and left an empty `art` if there was none before.
  The message names neither the folder nor the option:

      beams: "(an invalid path, such as one with a name that's empty, . or .., or contains a slash)": the path or the operation is invalid

### What was tried, on the built program
The first review looked mostly at sheets and verdicts, so this one looked at the pictures.
- 3,000 random drawings at lengths from 3 to 9, of which 1,340 were borders. Every small triangle's
  face and every edge of ink agreed with a separately written ray tracer.
- Their keys were read back, and the traces, counts and sums agreed with what was printed. For
  2,682 of them every loop was listed, and no impossible opening or copy of a shape was unmarked.
- 1,500 pairs of copies, whose bridges were all as short as could be. 1,500 generated motifs, read
  back from ornament.svg, were each in one piece, symmetric and within their radius.
- 23 spellings of colors, about 60 of paths and options, hard links, named pipes, a limit on file
  size, closed or full streams, UTF-16, tabs, and the program's output given back to it.
- Large runs: 4000 x 4000 took 8 s, `--radius 600` took 44 s and 0.9 GB, and the slowest, a dense
  drawing 60 steps wide on A0, took 49 s. Counts near a million still haven't been built.

### For the owner to decide
No rule forbids these, but they could hurt a user. The first review's four are still open.

1. **A poster's key can't be read without zooming in.** Its map is at most 800 pixels high, whatever
   the frame. For `generate --paper A1`, the numbers on it are 1.5 pixels high, and the traces are
   under a pixel wide. Should the key grow with the frame?
2. **Tones for dark paper vanish on the key,** which is always white. With
   `draw examples/triangle.txt --tones white white black --ink transparent`, one beam is missing from
   the map and from the card, so the loop looks open "as drawn". Should the key keep its own colors?
