# Notes

## Open questions about the spec
- **Is a window on a shared wall as bad as a door?** The spec only forbids doors. I took it that it
  is, so neither is ever placed against a neighbor.
- **Does a neighbor touch a whole wall?** I took it that it may touch only a part, as a low shop does
  beside a tall house. So the callback answers with rectangles, and the rest of the wall is free.
- **Is a rule endless if it can come back to the same spot, but also has a way out?** I took it that
  it isn't. The way out is taken, and there's an error only if none fits.

## Rules that must always hold
1. The same rules, box, surroundings and seed give me the same building, in whatever order and on
   whichever thread the city is generated.
2. No window or door is ever squashed or stretched: each piece has a size that I allowed it.
3. No door or window opens into the neighbor's bricks.
4. Every wall is covered exactly, with no gap, no overlap and nothing hanging over its edge.
5. Only rules that fit the spot are chosen, as often as my weights say, and if some rule fits I get
   a building.
6. A rule that recurses forever comes back as an error that names it. Nothing that I type hangs or
   crashes my editor.
