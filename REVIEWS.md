# Reviews

## 2027-01-06, at ea065a4

One minor bug, and no wrong building. Everything was tried through facade.hpp, as `make` builds it.

### What was tried
- Random rules, lots and seeds, plain and mirrored, against a separately written model. About 125,000
  buildings matched piece for piece, with their floors, bays and numbers. Each `no_fit` had no answer,
  and each `endless_rule` at a spot named a rule that did come back to its spot.
- The starter styles on 216,000 random boxes and lots, many within a millimeter of a threshold,
  against NOTES.md's rules 7 to 10, 14 and 15.
- Odd text: a byte order mark, CR LF, UTF-16, the same rules twice, keywords as names, odd numbers.
- Runaway rules, 300,000 rules, a million contacts, and each `max_steps` under 3,000.
- 16 threads, callbacks that throw or call the library, a region that outlives its rules, mirroring
  twice, leaks, weights under each `per`, the demo's picture and bad arguments to the demo.

### Bug
1. **The default `max_steps` refuses a tower that README.md says it's ample for:** "an 800 m tower in
   a starter style, even with 5,000 contacts on each wall". It's minor, since it's an error and the
   input is extreme.
   - Input: styles/town.rules, `Apartments`, `{60000, 60000, 800000}`, seed 1, the street at the front.
     Each wall has the contacts `{i % 50 * 1200, i / 50 * 8000, 1000, 1000}`, for i from 0 to 4,999.
   - Right answer: the building. With a `max_steps` of 2,500,000 it comes back, in 182,776 pieces.
   - What it did: `too_much_work`, "line 219: rule ApartmentSash was still going on the front wall
     after max_steps steps". Seeds 2 to 10 fail too.
   - Also, on 100 x 100 x 800 m with seed 1, and each wall wholly covered by equal horizontal strips,
     `Apartments` fails with 1,000 strips, and `RowHouse` and `CornerShop` with 5,000. All three are
     built if the same area is given as one contact.

### For the owner to decide
README.md or NOTES.md allows each of these, but each could hurt an artist. Here `b` is a solid, `w` is
`window w 1..2 x 1..3`, `H` is the style, and `/` stands for a new line.
1. **Should a low neighbor cost a front its whole style?** With a contact 0.6 m high along the street
   front of a 12 x 10 x 13.4 m box, no starter style has a door there (seed 1). The CornerShop also
   loses its display windows, and it and the RowHouse lose their cornices. Nothing says so.
2. **Should an endless rule be able to wait for a rare seed?**
   `rule H / 99: b / 1: Loop / rule Loop / Loop / if width < 1: b` is read without complaint, and on a
   6 m cube fails for 2 of seeds 1 to 100. It could pass in the editor and then stop a city.
3. **Should a line that can never fit go unreported?** `rule H / columns repeat 0.5+ w / else: b` gives
   a blank wall, since its copies are always too narrow. A recursion whose way out never applies gets no
   error either: `rule H / S / else: b / rule S / rows 3 b, 0.1+ S / if width < 1: b` on 6 x 6 x 12 m.
4. **Should a small wall run out of steps before its `else` is tried?** Take `rule H / F / else: b`,
   and `rule F / rows 0.1 b, 0.1+ F / rows 0.1+ F, 0.1 b / columns 0.1 b, 0.1+ F /
   columns 0.1+ F, 0.1 b / w`, which puts a window anywhere. A 4 m cube is built if it stands alone,
   and is `too_much_work` for seeds 1 to 100 if a neighbor covers one wall. NOTES.md warns of this
   only on a 400 m wall, and its rule 5 promises a building with no exception for steps.
5. **Should `too_much_work` name the rule with the mistyped repeat?** On a 10 m cube, `rule H /
   columns repeat 0.001 Strip / rule Strip / rows repeat 0.1 Brick / rule Brick / b` names `Strip`.

## 2027-01-06, a second review, at b5a0804

One more minor bug, in what an error names. The code hasn't changed, so all of the above is still
open. Everything was tried through facade.hpp, as `make` builds it with g++. There was no clang++.

### What was tried
- Other hosts: rules read before `main`, a plugin loaded and unloaded 2,000 times, `fork`, rules that
  outlive their thread, and fibers that yield in a callback and resume on another thread. Also each
  rounding mode, floating-point traps, C++20 and C++23.
- Failing each of the library's 210 allocations in turn, while it read styles/town.rules and made
  eight buildings. Each gave `std::bad_alloc`, and the next buildings were right.
- NOTES.md's rules 11 and 17. 60,000 random texts and lots gave the same pieces, or the same kind of
  error, as the libraries built at f15d93b and b97eec6. About 225,000 starter buildings matched
  tests/earlier_town.rules wherever they have to.
- The sizes that NOTES.md's other rules give for the starter styles, on 300,000 boxes and lots.
- Rules that hand a spot to each other, large jobs behind a line that fails late, 500 `else` lines,
  leftover width among very unequal parts, and slips of typing.

### Bug
1. **`too_much_work` can name an innocent rule, and not the runaway recursion,** if a line that doesn't
   fit led to that recursion first. It's minor, since the error is of the right kind, but it sends
   the artist to the wrong rule.
   - Input: these rules, `H`, `{20000, 20000, 40000}`, seed 1, the street at the front, no neighbors
     and the default `max_steps`. `0.003` is a slip for `3`, with which it's built.

         solid b
         window w 1..2 x 1..3
         rule H
           rows 1+ Up, 1 w
           else: rows 1+ Up, 1 b
         rule Up
           rows 0.003 Floor, 0.001+ Up
           else: b
         rule Floor
           columns repeat 2+ Bay
         rule Bay
           w
           else: b

   - Right answer: an error that names `Up`, on line 6. It recurses 13,000 deep, and takes nearly all
     of the steps. README.md says of a runaway rule that "it's the one that's named", and NOTES.md
     says that the error looks from the rule that took most of the steps.
   - What it did: "line 11: rule Bay was still going on the front wall after max_steps steps". `Bay`
     neither recurses nor repeats. Seeds 1 to 20 are alike, at heights of 30, 40 and 50 m.
   - It does name `Up` at 55 m, or at 40 m with a `max_steps` of 1,000,000.

### For the owner to decide
These are written as in the first review, and `a` is another solid.
1. **Should a line that hands its spot back to an outer rule lose its weight?**
   `rule H / B / a / rule B / 99: H / 1: b` gives a front of `b` for 4,969 of 10,000 seeds. By the
   weights that would be about 100, since `H` fits. The tests show that such a line is meant to be
   passed over, but neither README.md nor NOTES.md says so, and rule 5 promises the weights.
2. **Should three dots in a range be a mistake?** `window p 0.3...5 x 1+` is read as 0.3 to 0.5 m wide,
   and not 0.3 to 5. So `rule H / p / else: b` leaves a 1.5 m wall blank, with no error.
3. **Should equal parts around a fine repeat come out equal?** `columns 5+ a, repeat 0.05+ b, 5+ a` on
   30.049 m has ends of 5.008 and 5.041 m, where sharing in proportion gives each about 5.008.
   NOTES.md gives leftover millimeters to the later parts, but here one part gets 33 of them.
4. **Is NOTES.md's "an upstairs that's too low for a balcony has only sashes" just about the street?**
   Apartments of 12 x 10 x 6.6 m has small windows at the back (seed 1), and the random boxes had them
   in such an upstairs. The note's next sentence allows them off the street.
5. **Should the demo refuse to draw over its rules?** `dist/street mine.rules mine.rules` replaces the
   artist's rules with the picture, and exits with 0.
