# Notes

## Open questions about the spec
None.

## Rules that must always hold
1. The same rules, box, surroundings and seed give me the same building, in whatever order and on
   whichever thread the city is generated. Asking for one building mirrored changes no other.
2. No window or door is ever squashed or stretched: each piece has a size that I allowed it.
3. No door or window opens into the neighbor's bricks.
4. Every wall is covered exactly, with no gap, no overlap and nothing hanging over its edge.
5. Only rules that fit the spot are chosen, as often as my weights say, and if some rule fits I get
   a building, unless rule 6 applies or the steps run out.
6. A rule that recurses forever comes back as an error that names it, even where a line further
   out would fit, since I need to hear of it. Nothing that I type hangs or crashes my editor.
7. A shop of an ordinary size has shop windows on every street wall. On a CornerShop's wall that's 4
   to 30 m wide, at least 4.5 m high and free of neighbors, they take up half of the width or more.
8. A house or a shop that's tall enough for two stories gets both: a RowHouse from 6 m, and a
   CornerShop from 6.5 m. From 4.5 m up, a street wall that's 4 to 30 m wide and free of neighbors has
   a window that begins at 1.6 m or lower, and no cornice or lintel taller than 0.8 m. The other
   walls have as many stories as the front.
9. Every starter building has a door on each street wall that's free of neighbors and 3 x 3 m or
   more, on any of its four sides. It begins at 0.5 m or lower. From 4.5 m high, such a wall of a
   CornerShop has exactly one door, a shop door.
10. A Warehouse's wall that's free of neighbors, at least 4.5 m wide and at least 4 m high has a
    loading door if it faces the street, and a window if it doesn't. It has pilasters and a cornice.
11. My seeds keep their buildings. My own rules give what they gave, unless a size has three dots in a
    row. The starter styles give what tests/previous_town.rules does, piece for piece, except on a
    wall of rule 19 that has no cornice by those. The first three also give what
    tests/earlier_town.rules does, with two more exceptions: a Warehouse under 5.1 m high, and the
    ground story of a CornerShop's or a Warehouse's street wall that has no door by those. Adding
    `is floor` or `is bay` changes no piece, unless a rule is `per floor` or `per column`.
12. A piece lies wholly inside the floor and the bay that it's said to be in, and each floor and bay
    is covered exactly by its own pieces.
13. A choice that a floor or a column shares holds wherever it fits. Two spots that share one never
    differ if each one's line would have fit the other.
14. In a starter style, every door and window is in a floor and a bay, and the ground story is floor 0.
15. Upstairs, on a wall of Apartments that's free of neighbors, each column has the same kind of bay
    all the way up. On the street that's a balcony or a sash, if the wall is 1.1 m wide or more. The
    sashes of a floor are all plain or all arched.
16. Standing alone with the street at its front, a mirrored building is the plain one's exact mirror
    image, to the millimeter. On any lot it keeps the rules above, by its real streets and neighbors.
17. A building that I don't ask to have mirrored is just what it was before there were mirrors, apart
    from rule 11's exceptions.
18. The demo never draws over my rules, or any other ordinary file that isn't empty and isn't a PNG.
19. A neighbor that only touches the ground story never changes what's above it, on a street wall of a
    RowHouse or a CornerShop that's at least 3 m wide and 4.5 m high. A higher one only changes the
    bays there whose openings it's in the way of. The wall has a door if tests/previous_town.rules
    gives it one.
20. A runaway recursion is reported by its own name. When a recursion takes most of a wall's steps,
    `too_much_work` names a rule of it, whatever was tried before it or after it.

## Other rules that a user would notice
- Leftover millimeters that can't be shared evenly go to the later parts, as the line is written.
  Beside a fine repeat, a later part may get many of them.
- A line that hands its whole spot back to a rule that's already working on it is passed over, whatever
  its weight.
- A line that never fits isn't reported.
- A door may be on any floor, as a loft's is. `if ground` keeps one down.
- A door or a window may touch the edge of a contact.
- A rule that goes around forever at a spot is only found by a seed that reaches it.
- A recursion that shrinks its spot until nothing fits has ended, so it's a line that doesn't fit.
- A rule that could never end is refused even if no style uses it.
- Each door, window and `neighbor` condition that's tried takes an extra step for every 64 contacts on
  its wall. So a wall with thousands of both contacts and windows may need a larger `max_steps`.
- Each different spot that a rule is tried at takes steps, even if it leads nowhere. So three floor
  heights such as 2.871, 3.143 and 3.529 m, under a roof that never fits, need a larger `max_steps`
  on a wall of 400 m before they fall back.
- A building that fits may still run out of steps, even on a small wall, if its rules can cut it in
  very many ways.
- A piece, or a rule that has a `per`, takes an extra step for every 64 letters of its name. A mark
  takes none.
- A recursion's steps include all that it led to, each time that it was tried. So one inside another
  may take most of them too. `too_much_work` then leaves out what only led up to the innermost rule
  that took most of them in one go, and names the recursion that called itself the most in one go, or
  a deeper one that's still going inside it.
- If no recursion took most of the steps, `too_much_work` looks inward from the innermost rule in
  progress that did. It names the rule that's in progress the most times there, or else the innermost.
- `no_fit` names the innermost rule of the last dead end.
- Only the first mistake is reported, and one in a declaration comes before one in a rule's line.
- Adding or moving whole rules changes no building. Reordering a rule's lines may, and so may renaming
  a rule that has a `per`.
- What's inside what goes by which rule led to which. So a bay that hands its whole spot to a floor is
  inside no floor, though the two have the same rectangle.
- Names are ASCII letters, digits and underscores, and don't begin with a digit. Their case matters,
  and none is reserved.
- Lengths and weights go up to 2,147,483.647, since the caller's millimeters have 32 bits.
- A RowHouse or a CornerShop that's too low for an upstairs has blank brick above its one story. An
  upstairs that's less than 2.9 m high has small windows.
- A story of a back or a side that's off the street may be blank, unless rule 10 needs its window.
- A Warehouse from 3 to 5.1 m high is a tall one's ground story, under a cornice. Below 4.55 m its
  loading doors are 2.8 m high and not 3.2, and below 3.67 m it has no windows. Below 3 m it's blank.
- A Warehouse's street wall that's from 2.4 m to under 4.5 m wide has one service door. A wider one
  under 4 m high has service doors where its loading doors would be.
- A shop's door comes at the left, at the right or in the middle, by the seed. The middle needs a
  wall that's 4.9 m wide. A wall under 3.4 m wide has the door and no display window.
- A street wall that a neighbor touches gets a door only if one of its usual places is clear.
- If a wall of rule 19 has no place for its own door, its ground story may be like a back's, with a
  service door and windows where they're clear. A narrower or lower wall may be like a back all over.
- In the starter styles, cornices, parapets, a shop's sign and the bands between stories are in no
  floor. Each display window is a bay of its own. A wall that's too low for a story has no floor.
- Apartments has a RowHouse's ground story, and under 6 m it's a RowHouse. An upstairs that's too low
  for a balcony has only sashes on the street, and may have small windows off it. Off the street, a
  column has sashes or small windows.
- Mirroring moves no street and no neighbor. A mirrored building is the mirror image of the plain one
  that the mirror image of its lot would get, and it takes as many steps.
- A mirrored wall's pieces come in the plain wall's order, so its columns come from the right.
- An error about a mirrored building gives the wall and the position in the finished building. So a
  line that's written `if right` is reported on the left wall.
- The demo knows a PNG by its first 8 bytes, and not its name. It won't draw over a file that it
  can't read, unless that's empty.
- The demo's first two houses have their doors side by side or at the far ends, by the seed.
