# facade

A library for a C++ city generator. It splits plain building blocks into floors, bays, doors and
windows, by an artist's weighted rules and a repeatable seed, and hands back labeled, positioned
pieces. It's written in Stet.

    make
    dist/street styles/town.rules street.png 7

That builds the library and a small generator (demo/), and draws a street of row houses, corner
shops and a warehouse with seed 7. It needs `stet`, and g++ or clang++. Edit styles/town.rules and
run the second line again to see the change.

## Calling it

```cpp
#include <cstdio>
#include <facade.hpp>

const char *text = R"(
  solid brick
  window sash 0.8..1.2 x 1.5
  door door 1 x 2.1

  rule House
    rows repeat 3+ Floor
    else: brick

  rule Floor
    if street and ground: columns 2+ Entry, repeat 2+ Bay
    else: columns repeat 2+ Bay

  rule Entry
    columns 0.2+ brick, 1 Doorway, 0.2+ brick

  rule Doorway
    rows 2.1 door, 0.2+ brick

  rule Bay
    4: columns 0.3+ brick, 1.1 Window, 0.3+ brick
    1: brick

  rule Window
    rows 0.9 brick, 1.5 sash, 0.2+ brick
)";

int main() {
  using facade::Side;
  const facade::Surroundings lot{
      [](Side side) { return side == Side::front; },  // Does this wall face the street?
      [](Side side) {                                 // Where do neighbors touch it?
        std::vector<facade::Rect> contacts;
        if (side == Side::right) contacts.push_back({0, 0, 9000, 3500});
        return contacts;
      }};

  try {
    const facade::Rules rules(text);
    for (const facade::Piece &piece : rules.generate("House", {6000, 9000, 6500}, 42, lot)) {
      std::printf("%s on wall %d at %d, %d\n", piece.label.c_str(), int(piece.side), piece.rect.x, piece.rect.y);
    }
  } catch (const facade::Error &error) {
    std::printf("%s\n", error.what());  // It also has a kind, a rule and a line.
    return 1;
  }
}
```

    c++ -std=c++17 -Idist/include house.cpp dist/libfacade.a -pthread -o house

- A block is a box: width, depth and height. In C++, every length is in **millimeters**.
- Right and left are as seen by someone who faces the front. Pieces and contacts are measured from
  their wall's bottom left corner, **as seen from outside**. So x begins at the front on the right
  wall, and at the back on the left wall.
- Give each building a seed of its own, made from its lot and not from a counter.
- Read the rules once. Any number of threads may then generate from them.

| `Error::kind` | When |
|-|-|
| `bad_rules` | The text has a mistake. |
| `endless_rule` | A rule has no way out at all, which is found as the text is read, or it comes back to the same spot and no way out fits there. |
| `no_fit` | Nothing that the style offers covers a wall. |
| `too_much_work` | A wall took more than `max_steps`, an optional last argument. The default of 2,000,000 stops a runaway rule within about 0.2 s and 200 MB, and is ample for an 800 m tower in a starter style, even with 5,000 contacts on each wall. |
| `unknown_style` | No rule has that name. |
| `bad_geometry` | A block's size isn't positive, or a contact's is negative. |

## Writing rules

Lengths are in **meters**, to the millimeter. `#` begins a comment, indentation is up to you, and
names can be used before they're declared.

**Pieces** are what the generator gets back, by name. Each is a `solid`, a `window` or a `door`, with
the width and height that it may have: exactly `1`, from `0.8..1.2`, or at least `2+`. A solid may
leave those out. Windows and doors are never placed where a neighbor touches the wall.

**A rule** fills a spot with one of its lines. Any rule can be a style, which starts with each whole
wall as its spot. A line names a piece or a rule, or splits the spot into `columns`, from the left, or
`rows`, from the bottom:

| A part | Gets |
|-|-|
| `1.1 Window` | exactly 1.1 m |
| `0.3+ brick` | at least 0.3 m. What's left over is shared among the `+` parts, in proportion to their sizes |
| `repeat 2+ Bay` | as many as there's room for, and at least one. One part of a line may repeat |

A repeat doesn't try fewer copies, so give it a size that its piece can have. If a pane is 2.4 to
2.6 m wide, `repeat 2.4+ pane` puts two on a 5 m wall, but `repeat 1+ pane` tries five, and doesn't fit.

Before a colon, a line can have a weight or `else`, and then conditions:

| Write | To |
|-|-|
| `3: Bay` | make it three times as likely as a line with no weight. 0 switches it off |
| `else: brick` | use it only if no weighted line fits. These are tried from the top |
| `2 if street and not ground: …` | use it only where all of the conditions hold |

The conditions are `street`, `front`, `right`, `back` and `left`, of the wall, and `ground`, `top`
(it reaches the wall's top edge), `neighbor` (one touches some of it), and comparisons such as
`width >= 2` or `height < 3`, of the spot.

**Only lines that fit are chosen,** and a line fits only if everything that it leads to does. So a
bay whose window would be too narrow, or against a neighbor, gets one of its other lines.

Each spot makes its own choice. Write `rule Window per building` to have one choice hold all over a
building, wherever it fits.

## What's proved, and what's only tested

Proved, for any rules that have been read and any wall, whenever pieces come back:
- They cover the wall exactly, with no gap, no overlap and nothing over its edge.
- Each has a label, a kind and a size that one of the declared pieces allows.
- No door or window shares any area with a contact that was given for its wall.
- The wall has the block's size, and the street and the contacts that the callbacks gave for it. That
  assumes a callback which would give the same answer if it were asked again.
- Each piece can be traced back to the style, through lines whose conditions all hold at their spots.
  At each line, it's in a column or a row of a size that its part may have. That a line lays all of
  its parts in order, how often one repeats, and their shares of what's left over, are only tested.

Proved, whether or not pieces come back:
- Reading rules always ends, and so does work on a wall.
- A wall starts with `max_steps` steps, and never gets one back. Trying a door, a window or a `neighbor`
  condition takes at least one for every 64 contacts. That no other work goes uncounted isn't proved.
- No index or sum in the library's own code can go out of range. A few lookups by an index that it
  stored itself are checked as it runs, and would throw `std::logic_error`.

The compiler checks that the library uses no clock, file or random source, and that generating can't
change the rules.

Only tested:
- Reading the notation. The proofs begin with the rules as they were read, so it's only tested that
  `width < 2`, say, is read as that.
- That a building is found whenever one fits, that `else` and `per building` are honored, and that an
  endless rule is named. These, and the reading, are compared with a plain model, on random rules
  that have every kind of condition.
- That lines which don't fit, and rules that lead to each other, don't make the work multiply with
  each floor or rule.
- That a runaway rule is stopped quickly, even with many contacts, many lines or long names, and that
  it's the one that's named. The 200 MB is only measured by hand.
- That lines are chosen as often as their weights say.
- That a seed gives the same building in any order, on several threads at once.
- The starter styles: that they cover any box up to 60 m, that a shop of an ordinary size has display
  windows on every street wall, and that a house from 6 m, or a shop from 6.5 m, has an upstairs.
- That where no neighbor touches it, a starter style's street wall of 3 x 3 m or more has a door, and
  a warehouse's wall from 4.5 m wide and 4 m high has a loading door on the street, or a window off it.
- That seeds keep the buildings that the earlier starter styles gave them, as far as NOTES.md says.
- The C++ interface, including how it passes on the callbacks' answers, and the demo.

`sh test/hosts.sh` runs the C++ tests, and fails if one of the largest jobs takes 2 s. A house takes
about 40 µs. The slowest runaway that's been measured took 1 s, among 100,000 scattered contacts. Each
wall has `max_steps` of its own, so four that all come close to the default take about 900 MB, or
1.5 GB if the labels have 60 letters.
