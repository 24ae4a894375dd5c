# Notes

## Open questions about the spec
- **What is a "bridge"?** It could be a beam that passes over another, or one that ties two motifs
  together. The program has both, and calls the first an *overpass* and the second a *bridge*.
- **Can an overpass alone make a design impossible?** A weave of straight beams can look impossible
  with no bad loop in it. The spec allows that word only for a loop, so such a design is reported
  as "not impossible", which says no more than that every loop closes.

## Rules that must always hold
1. My design is called impossible only if the key shows a loop, made of beams in my picture, that
   misses its own start in space by a whole number of steps other than zero.
2. If my design has such a loop, I'm told so.
3. Every small triangle in the picture shows at most one face, in one of three tones.
4. Every corner looks as real square beams would look, if they were joined that way.
5. A generated design always has an impossible loop, and the symmetry that I asked for.
6. The same drawing, or the same seed, with the same options gives the same files.
