# facade

This is a library for a C++ city generator. An artist writes short weighted rules for splitting walls
into floors, bays, doors and windows. The generator hands the library those rules, a plain box and a
seed, and gets back labeled, positioned pieces to put its own meshes on. The same seed always gives the
same building. The library is written in Stet.

## Drawing a street

You need `stet`, and g++ or clang++.

    make
    dist/street styles/town.rules street.png 7

The first line builds the library and the small generator in demo/. The second draws a street with
seed 7, in the four starter styles: `RowHouse`, `CornerShop`, `Warehouse` and `Apartments`. Edit
styles/town.rules and run it again to see the change. If you leave out the seed, it's 1.

The demo draws over an earlier picture. If the file has anything else in it, the demo leaves it alone,
names it and exits with 1.

## Calling it from C++

This program dresses one house, and lists the doors and windows on its front.

```cpp
#include <cstdio>
#include <facade.hpp>

const char *text = R"(
  solid brick
  window sash 0.8..1.2 x 1.5
  door door 1 x 2.1

  rule House
    rows repeat 3+ Floor
    else: brick

  rule Floor
    if street and ground: columns 2+ Entry, repeat 2+ Bay
    else: columns repeat 2+ Bay

  rule Entry
    columns 0.2+ brick, 1 Doorway, 0.2+ brick

  rule Doorway
    rows 2.1 door, 0.2+ brick

  rule Bay
    4: columns 0.3+ brick, 1.1 Window, 0.3+ brick
    1: brick

  rule Window
    rows 0.9 brick, 1.5 sash, 0.2+ brick
)";

int main() {
  using facade::Side;
  const facade::Surroundings lot{
      [](Side side) { return side == Side::front; },  // Does this wall face the street?
      [](Side side) {                                 // Where do neighbors touch it?
        std::vector<facade::Rect> contacts;
        if (side == Side::right) contacts.push_back({0, 0, 9000, 3500});
        return contacts;
      }};

  try {
    const facade::Rules rules(text);
    for (const facade::Piece &piece : rules.generate("House", {6000, 9000, 6500}, 42, lot)) {
      if (piece.side != Side::front || piece.kind == facade::Kind::solid) continue;
      std::printf("%s at %d, %d\n", piece.label.c_str(), piece.rect.x, piece.rect.y);
    }
  } catch (const facade::Error &error) {
    std::printf("%s\n", error.what());  // It also has a kind, a rule and a line.
    return 1;
  }
}
```

Save it as house.cpp in this folder, and after `make`, run:

    c++ -std=c++17 -Idist/include house.cpp dist/libfacade.a -pthread -o house
    ./house

It prints:

```text
door at 500, 0
sash at 2450, 900
sash at 450, 4150
sash at 2450, 4150
sash at 4450, 4150
```

- A block is a box: width, depth and height. In C++, every length is in **millimeters**.
- Right and left are as seen by someone who faces the front. Pieces and contacts are measured from
  their wall's bottom left corner, **as seen from outside**. So x begins at the front on the right
  wall, and at the back on the left wall.
- Give each building a seed of its own, made from its lot and not from a counter.
- Read the rules once. Any number of threads may then generate from them.
- If the rules have a mistake or a building can't be made, the call throws `facade::Error`.
  [Errors and limits](#errors-and-limits) lists the reasons.

## Writing rules

Lengths are in **meters**, to the millimeter. `#` begins a comment, indentation is up to you, and
names can be used before they're declared.

**Pieces** are what the generator gets back, by name. Each is a `solid`, a `window` or a `door`, with
the width and height that it may have: exactly `1`, from `0.8..1.2`, or at least `2+`. A solid may
leave those out. A range has two dots, and three in a row are a mistake. Windows and doors are never
placed where a neighbor touches the wall.

**A rule** fills a spot with one of its lines. Any rule can be a style, which starts with each whole
wall as its spot. A line names a piece or a rule, or splits the spot into `columns`, from the left, or
`rows`, from the bottom:

| A part | Gets |
|-|-|
| `1.1 Window` | exactly 1.1 m |
| `0.3+ brick` | at least 0.3 m. What's left over is shared among the `+` parts, in proportion to their sizes |
| `repeat 2+ Bay` | as many as there's room for, and at least one. One part of a line may repeat |

A repeat doesn't try fewer copies, so give it a size that its piece can have. If a pane is 2.4 to
2.6 m wide, `repeat 2.4+ pane` puts two on a 5 m wall, but `repeat 1+ pane` tries five, and doesn't fit.

Before a colon, a line can have a weight or `else`, and then conditions:

| Write | To |
|-|-|
| `3: Bay` | make it three times as likely as a line with no weight. 0 switches it off |
| `else: brick` | use it only if no weighted line fits. These are tried from the top |
| `2 if street and not ground: …` | use it only where all of the conditions hold |

The conditions are `street`, `front`, `right`, `back` and `left`, of the wall, and `ground`, `top`
(it reaches the wall's top edge), `neighbor` (one touches some of it), and comparisons such as
`width >= 2` or `height < 3`, of the spot.

**Only lines that fit are chosen,** and a line fits only if everything that it leads to does. So a
bay whose window would be too narrow, or against a neighbor, gets one of its other lines.

Each spot makes its own choice. Write `rule Window per building` to have one choice hold all over a
building, wherever it fits.

## Floors and bays

After its name, a rule may have `is floor` or `is bay`, and then one of `per building`, `per floor`
and `per column`, in that order. `lay_out` takes what `generate` does, and gives the same pieces with
their floors and bays. This stacks balconies in columns, and runs arches along whole floors:

```cpp
#include <iostream>
#include <facade.hpp>

const char *text = R"(
  solid brick
  window balcony 1+ x 2+
  window plain 1+ x 2+
  window arched 1+ x 2+

  rule House
    rows repeat 3+ Story, 0.5 brick

  rule Story is floor
    columns 0.5 brick, repeat 2+ Slot

  rule Slot is bay per column
    1 if not ground: balcony
    2: Sash
    else: brick

  rule Sash per floor
    2: plain
    1: arched
)";

int main() {
  using facade::Layout, facade::Side;
  const facade::Surroundings lot{[](Side side) { return side == Side::front; },
                                 [](Side) { return std::vector<facade::Rect>(); }};
  const Layout house = facade::Rules(text).lay_out("House", {6500, 4500, 9500}, 2, lot);

  for (const Layout::Region &floor : house.floors) {
    if (floor.side != Side::front) continue;
    std::cout << floor.rule << " " << floor.number << " needs a slab at " << floor.rect.y << "\n";
  }

  for (const Layout::Piece &piece : house.pieces) {
    if (piece.side != Side::front || !piece.floor || !piece.bay) continue;
    std::cout << "floor " << house.floors[*piece.floor].number << ", bay "
              << house.bays[*piece.bay].number << ": " << piece.label << "\n";
  }
}
```

It's built like the first example, and prints:

```text
Story 0 needs a slab at 0
Story 1 needs a slab at 3000
Story 2 needs a slab at 6000
floor 0, bay 0: plain
floor 0, bay 1: plain
floor 0, bay 2: plain
floor 1, bay 0: balcony
floor 1, bay 1: plain
floor 1, bay 2: plain
floor 2, bay 0: balcony
floor 2, bay 1: arched
floor 2, bay 2: arched
```

**Marks.** Each spot that a marked rule fills in the finished building is a floor, or a bay. Bays may
be inside floors, or floors inside bays. A floor inside a floor doesn't count, nor does a bay inside a
bay: the outermost does. Marks alone change no piece. The starter styles have every door and window in
a floor and a bay, and their ground story is floor 0.

Each of `floors` and `bays` has its `side`, `rule`, `rect` and `number`. `rule` is a view that lasts as
long as its region does. A piece's `floor` and `bay` are positions in those lists, and are empty if
it's in none.

**Numbers** begin at 0 on each wall, and skip none.
- Floors are numbered upward by the height at which they begin. Those that begin at the same height
  share a number.
- Bays are numbered from the left, as seen from outside, among those inside floors of the same number.
  Bays that are inside no floor are numbered among themselves. Those with the same left edge share a
  number.

| A rule that's | Makes one choice for |
|-|-|
| `per building` | the whole building |
| `per floor` | all floors that begin at the same height, on all four walls |
| `per column` | the bays of one wall that have the same left edge and the same width |

- A marked rule is inside its own floor or bay. Outside any floor, a `per floor` rule chooses as it
  would with no `per`, and so does a `per column` rule outside any bay.
- The shared choice holds wherever it fits. A spot where it doesn't fit takes another line that does,
  and the other spots keep theirs. Above, a column of balconies has a sash on the ground.
- Each height and each column draws on its own, as often as the weights say. Rules further in still
  make their own choices.

## Mirrored buildings

To get a building with left and right exchanged, call `generate` or `lay_out` on `rules.mirrored()`.
That works for any style, costs no more than a pointer's copy, and leaves `rules` as it was. The demo's
street begins with such a pair.

```cpp
#include <iostream>
#include <facade.hpp>

const char *text = R"(
  solid brick
  door entry 1 x 3
  window pane 1+ x 3

  rule House
    if front: columns 1 entry, repeat 2+ pane
    else: brick
)";

void print_front(const std::vector<facade::Piece> &pieces) {
  for (const facade::Piece &piece : pieces) {
    if (piece.side == facade::Side::front) std::cout << piece.label << " at " << piece.rect.x << "\n";
  }
}

int main() {
  using facade::Side;
  const facade::Surroundings lot{[](Side side) { return side == Side::front; },
                                 [](Side) { return std::vector<facade::Rect>(); }};
  const facade::Rules rules(text);
  print_front(rules.generate("House", {5000, 4000, 3000}, 1, lot));
  std::cout << "and mirrored:\n";
  print_front(rules.mirrored().generate("House", {5000, 4000, 3000}, 1, lot));
}
```

It prints:

```text
entry at 0
pane at 1000
pane at 3000
and mirrored:
entry at 4000
pane at 2000
pane at 0
```

- Each wall is flipped, and its pieces keep their sizes, heights and labels. Flipping a mesh, such as
  a door with its handle, is up to the generator.
- The side walls trade places. The rules describe the plain building, so what's written for `right` is
  on the left wall.
- Floors and bays move with their pieces, and are numbered by where they end up.
- **Describe the lot as it really is.** The callbacks and the results are about the walls as they stand,
  measured as ever. So a mirrored building keeps its doors and windows clear of its real neighbors, and
  two walls may not match where their streets or neighbors aren't mirrored too.

## Errors and limits

A `facade::Error` has a message for the artist, a `kind`, and the `rule` and `line` at fault, if any.

| `Error::kind` | When |
|-|-|
| `bad_rules` | The text has a mistake. |
| `endless_rule` | A rule has no way out at all, which is found as the text is read, or it comes back to the same spot and no way out fits there. |
| `no_fit` | Nothing that the style offers covers a wall. |
| `too_much_work` | A wall took more than `max_steps`. |
| `unknown_style` | No rule has that name. |
| `bad_geometry` | A block's size isn't positive, or a contact's is negative. |

**Steps.** `max_steps` is an optional last argument of `generate` and `lay_out`, and it limits the work
on each wall. The default of 2,000,000 covers a tower of 60 x 60 x 800 m in a starter style, with 500
contacts on each wall. Contacts cost steps, and most where they block windows. With 5,000 on each wall,
that tower may be `too_much_work`, so pass 10,000,000, which covers it up to 100 x 100 x 800 m.

**Runaway rules.** If a recursion took most of a wall's steps, `too_much_work` names a rule of that
recursion. With runaway repeats, nothing can tell which was mistyped, so the slip may be in a rule
further out than the one that's named.

**Time and memory.** A house takes about 40 µs. The default `max_steps` stops a runaway rule within
about 0.2 s and 200 MB, and 10,000,000 takes about five times as much of each. The slowest runaway
that's been measured took 1 s, among 100,000 scattered contacts. Each wall has `max_steps` of its own,
so four that all come close to the default take about 1 GB, or 1.6 GB if the labels have 60 letters.
`lay_out` takes 250 MB more for those.

## What's proved, and what's only tested

### Proved

The proofs are about the Stet code, and not the C++ that passes your box and callbacks in and copies
the results out. They take the rules as they were read, so it's only tested that `width < 2`, say, is
read as that.

Whenever a building comes back, these hold of each of its walls, plain or mirrored:
- The wall has the block's size, and the street and the contacts that the callbacks gave for it. That
  assumes a callback which would give the same answer if it were asked again.
- Its pieces cover it exactly, with no gap, no overlap and nothing over its edge.
- Each piece has the label and the kind of a declared piece, and a size which that one allows.
- No door or window overlaps a contact that was given for its wall.
- Each piece lies wholly inside the floor and the bay that it's said to be in, and each floor and bay
  is covered exactly by its own pieces.
- Each piece comes from the style, through lines whose conditions hold, and through columns and rows
  of sizes that those lines allow. A mirrored building meets the conditions before it's flipped, so a
  line that's written `if right` ends up on the left wall.

Mirroring is proved one wall at a time. If a plain wall is built, so is its mirrored twin, provided
that the street and the neighbors are mirrored too. The twin's pieces, floors and bays are the plain
wall's, flipped to the millimeter. That leaves out the names and numbers of the floors and bays.

These hold whether or not a building comes back:
- Reading rules always ends, and so does work on a wall.
- No wall takes more than `max_steps` steps. Trying a door, a window or a `neighbor` condition takes at
  least one for every 64 contacts. That the steps limit the time and the memory isn't proved.
- No index or sum goes out of range unnoticed. Most are proved safe. A few of the library's own
  assumptions, such as that an index which it stored is still good, are checked on every call instead,
  and would throw `std::logic_error`.

The compiler checks that the Stet code uses no clock, file or random source, and that generating can't
change the rules.

### Only tested

- **What the rules mean.** On random rules, the library is compared with a slow, plain model of this
  page. That tests how the notation is read, how a line orders, repeats and sizes its parts, that `else`
  and each `per` are honored, that a building is found whenever one fits, and that an endless rule is
  named. Random rules also test which spots are floors and bays, with their names and numbers, and that
  marks change no piece.
- **Seeds.** Lines are chosen as often as their weights say, and each height and column draws on its
  own. A seed gives the same building in any order and on several threads at once. It also keeps the
  building that older starter styles gave it, as far as NOTES.md's rule on seeds says.
- **Mirroring.** A whole mirrored building is the plain one's mirror image, its floors and bays have
  the right names and numbers, and its errors give the right walls and positions.
- **Limits.** Lines that don't fit, and rules that lead to each other, don't make the work multiply. A
  runaway rule is stopped quickly, and a runaway recursion is the one that's named. The 800 m towers
  are built within the steps that this page gives. Memory is only measured by hand.
- **The starter styles.** They cover any box up to 60 m, and they keep the rules that NOTES.md gives
  for their street doors, shop windows, stories, warehouses, apartments, neighbors, floors and bays.
- **The C++.** Tests call the built library through its interface, run the demo, and check that this
  page's examples print what it shows.

## Working on the library

    stet prove --thorough
    stet test --thorough --scripts

Those run all of the proofs and the tests, and `sh test/hosts.sh` runs just the C++ ones. AGENTS.md
says where the code and the tests are. NOTES.md lists the rules that must always hold, and the finer
points that this page leaves out.
