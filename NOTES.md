# Notes

## Open questions about the spec
None.

## Rules that must always hold
These are in the words of the artist who relies on them.

### Every building
1. Every wall is covered exactly, with no gap, no overlap and nothing hanging over its edge.
2. No window or door is ever squashed or stretched: each piece has a size that I allowed it.
3. No door or window opens into the neighbor's bricks.
4. Only rules that fit the spot are chosen, as often as my weights say. If some rule fits I get a
   building, unless rule 5 applies or the steps run out.
5. Nothing that I type hangs or crashes my editor, and a recursion that runs away is reported by its
   own name. One that goes on forever is an error even where a line further out would fit, since I
   need to hear of it. When one takes most of a wall's steps, `too_much_work` names a rule of it,
   whatever was tried before it or after it.
6. Standing alone with the street at its front, a mirrored building is the plain one's exact mirror
   image, to the millimeter. On any lot it keeps the other rules, by its real streets and neighbors.

### Seeds
7. The same rules, box, surroundings and seed give me the same building, in whatever order and on
   whichever thread the city is generated, and whichever other buildings are mirrored.
8. My seeds keep their buildings from one version to the next, by my own rules and by the starter
   styles. Those give what both sets of old styles in tests/styles/old do, piece for piece:
   - 2_before_low_neighbors.rules, the newer, has all four styles. The exception is a wall of rule 16
     that has no cornice by it.
   - 1_before_street_doors.rules has all but Apartments. It has that exception and two more: a
     Warehouse under 5.1 m high, and the ground story of a CornerShop's or a Warehouse's street wall
     that has no door by it.

### Floors and bays
9. A piece lies wholly inside the floor and the bay that it's said to be in, and each floor and bay
   is covered exactly by its own pieces.
10. A choice that a floor or a column shares holds wherever it fits. Two spots that share one never
    differ if each one's line would have fit the other.
11. Adding `is floor` or `is bay` changes no piece, unless a rule is `per floor` or `per column`.

### The starter styles
A free wall is one that no neighbor touches.

12. Every free street wall of 3 x 3 m or more has a door that begins at 0.5 m or lower, on any side of
    any style. A CornerShop's has exactly one, a shop door, from 4.5 m high. A Warehouse's has a
    loading door from 4.5 m wide and 4 m high. A wall of rule 16 that a neighbor touches has a door if
    2_before_low_neighbors.rules gives it one.
13. Display windows take up at least half of the width of a CornerShop's free street wall that's 4 to
    30 m wide and at least 4.5 m high.
14. A house or a shop that's tall enough for two stories gets both: a RowHouse from 6 m, and a
    CornerShop from 6.5 m. From 4.5 m up, a free street wall that's 4 to 30 m wide has a window that
    begins at 1.6 m or lower, and no cornice or lintel taller than 0.8 m. The other walls have as many
    stories as the front.
15. A Warehouse's free wall that's at least 4.5 m wide and 4 m high has pilasters and a cornice, and
    a window if it's off the street.
16. On a street wall of a RowHouse or a CornerShop that's at least 3 m wide and 4.5 m high, a neighbor
    that only touches the ground story never changes what's above it. A higher one only changes the
    bays there whose openings it's in the way of.
17. Upstairs, on a free wall of Apartments, each column has the same kind of bay all the way up. On
    the street that's a balcony or a sash, if the wall is 1.1 m wide or more. The sashes of a floor are
    all plain or all arched.
18. Every door and window is in a floor and a bay, and the ground story is floor 0.

### The demo
19. The demo never draws over my rules, or any other ordinary file that isn't empty and isn't a PNG.

## Other rules that a user would notice

### Reading rules
- Names are ASCII letters, digits and underscores, and don't begin with a digit. Their case matters,
  and none is reserved.
- Lengths and weights go up to 2,147,483.647, since the caller's millimeters have 32 bits.
- Only the first mistake is reported, and one in a declaration comes before one in a rule's line.

### Filling a spot
- Leftover millimeters that can't be shared evenly go to the later parts, as the line is written.
  Beside a fine repeat, a later part may get many of them.
- A line that never fits isn't reported. If nothing fits, `no_fit` names the innermost rule of the
  last dead end.
- A door may be on any floor, as a loft's is. `if ground` keeps one down.
- A door or a window may touch the edge of a contact.
- Adding or moving whole rules changes no building. Reordering a rule's lines may, and so may renaming
  a rule that has a `per`.
- Which floor or bay is inside which goes by which rule led to which. So a bay that hands its whole
  spot to a floor is inside no floor, though the two have the same rectangle.

### Recursions
- A rule that could never end is refused even if no style uses it. One that only goes around forever
  at some spot is found by the seeds that reach it there, and by no others.
- A line that hands its whole spot back to a rule that's already working on it is passed over, whatever
  its weight.
- A recursion that shrinks its spot until nothing fits has ended, so it's a line that doesn't fit.

### Steps
- A building that fits may still need a larger `max_steps`, even on a small wall, since all of these
  take steps:
  - Each different spot that a rule is tried at, even if it leads nowhere. Rules that can cut a wall in
    very many ways have many. Three floor heights such as 2.871, 3.143 and 3.529 m, under a roof that
    never fits, run out on a wall of 400 m before they fall back.
  - Every 64 contacts on the wall, for each door, window and `neighbor` condition that's tried.
  - Every 64 letters in the name of a piece, or of a rule that has a `per`. A mark takes none.
- `too_much_work` leaves out what only led up to the innermost rule that took most of the steps in one
  go. A recursion's steps include all that it led to, each time that it was tried, so several may have
  taken most of them. It names the one that called itself the most in one go, or a deeper one that's
  still going inside it. If no recursion took most, it names the rule that's in progress the most
  times, or else the innermost.

### Mirrored buildings
- A mirrored building is the mirror image of the plain one that the mirror image of its lot would get.
  It takes as many steps, and its pieces come in that one's order, so its columns come from the right.
- An error about a mirrored building gives the wall and the position in the finished building. So a
  line that's written `if right` is reported on the left wall.

### The starter styles
- A street wall's door depends on its size and its neighbors:
  - A shop's comes at the left, at the right or in the middle, by the seed. The middle needs a wall
    that's 4.9 m wide. A wall under 3.4 m wide has the door and no display window.
  - A Warehouse's loading doors are 3.2 m high, or 2.8 m if it's under 4.55 m. Under 4 m it has service
    doors where those would be. A wall that's from 2.4 m to under 4.5 m wide has one service door.
  - A wall that a neighbor touches gets a door only if one of its usual places is clear. If a wall of
    rule 16 has no place for its own door, its ground story may be like a back's, with a service door
    and windows where they're clear. A narrower or lower wall may be like a back all over.
- A RowHouse or a CornerShop that's too low for an upstairs has blank brick above its one story. An
  upstairs that's less than 2.9 m high has small windows.
- A story of a back or a side that's off the street may be blank, unless rule 15 needs its window.
- A Warehouse from 3 to 5.1 m high is a tall one's ground story, under a cornice. Below 3.67 m it has
  no windows, and below 3 m it's blank.
- Apartments has a RowHouse's ground story, and under 6 m it's a RowHouse. An upstairs that's too low
  for a balcony has only sashes on the street. Off the street, a column has sashes or small windows.
- Cornices, parapets, a shop's sign and the bands between stories are in no floor. Each display window
  is a bay of its own. A wall that's too low for a story has no floor.

### The demo
- The demo knows a PNG by its first 8 bytes, and not its name. It won't draw over a file that it
  can't read, unless that's empty.
- Its first two houses have their doors side by side or at the far ends, by the seed.
