# Reviews

## 2027-01-08, at 13068a3

**No bug was found.**

### What was tried, on the built program
- About 5,500 random drawings, with overpasses, loose ends and separate pieces. Each verdict and
  each count of triangles agreed with a separately written model.
- Each of those on a random sheet, most with `--ink-width`. The model agreed on the frame, or on the
  refusal. The 3,800 saved sheets were measured for true size, margin, slack, clear area and ink
  width, and each had the key and verdict that its counts give with no sheet.
- 720 generated motifs, saved and drawn again, alone and as frames. The edges always matched.
- Ink at 0.05, at 5, at exactly a quarter of a beam, and just past each. Odd numbers, colors and
  paths, the most extreme seeds, CRLF, a byte order mark, and a drawing cut short or given twice.
- Links, eight runs at once for one folder and one drawing's file, and a run killed while busy.
- Large runs: 200 x 200 on a 10 m sheet took 2 s, `--radius 300` took 5 s, and the slowest, a dense
  drawing at 31 x 45 on A0, took 7 s. A sheet and a key were looked at in a browser.

### For the owner to decide
README.md or NOTES.md allows each of these, but they could hurt a user. The worst is first.

1. **A link can still cost you a drawing.** With a drawing in `art/mine.txt`, run
   `ln -s mine.txt art/ornament.svg`, and then `draw art/mine.txt -o art`. It exits 0 with no
   warning, and mine.txt now holds the picture. The same happens if the drawing's name is a link to
   `art/key.svg`. Should such a run be refused?
2. **One design can get two different keys.**
   `generate --seed 43 --symmetry 2 --radius 2 --drawing m.txt -o art` finds 14 loops in 4 shapes.
   Then `draw m.txt -o art` finds 12 in 3, so two impossible loops lose their marks with nothing
   edited. The count changed for 40 of the 720 motifs, and for 169 of their 3 x 3 frames. Should the
   marks depend on the design alone?
3. **Changing the ink can change the poster's layout.** The triangle on A1 is 8 x 10 with beams of
   6.10 mm, with the usual ink or `--ink-width 0.35`. With `--ink-width 0.25` it's 7 x 9, with beams
   of 6.87 mm. The new counts are printed. Is that wanted for a series of posters?
4. **A failed write isn't undone.** If ornament.svg can't be replaced, as when it's a link that
   leads out of the folder, the run exits 2 but has already removed the earlier key. And
   `generate --drawing missing/m.txt -o new` exits 2 and leaves an empty `new`.

### What README.md calls proved
In a scratch copy, `stet prove` still passed with all of these slips at once:
- `--band` and `--slack` were swapped;
- the clear area was printed with its width and height swapped;
- every sheet with more than five copies across was refused, though its frame fit;
- a drawing could be named key.svg, and so be replaced by the key;
- the headline said "Not impossible" for an impossible design.

The committed program has none of them. README.md now says that these jobs are only tested.
