# Reviews

## 2027-01-06, at ea065a4

One minor bug, and no wrong building. Everything was tried through facade.hpp, as `make` builds it.

### What was tried
- Random rules, lots and seeds, plain and mirrored, against a separately written model. About 125,000
  buildings matched piece for piece, with their floors, bays and numbers. Each `no_fit` had no answer,
  and each `endless_rule` at a spot named a rule that did come back to its spot.
- The starter styles on 216,000 random boxes and lots, many within a millimeter of a threshold,
  against NOTES.md's rules 7 to 10, 14 and 15.
- Odd text: a byte order mark, CR LF, UTF-16, the same rules twice, keywords as names, odd numbers.
- Runaway rules, 300,000 rules, a million contacts, and each `max_steps` under 3,000.
- 16 threads, callbacks that throw or call the library, a region that outlives its rules, mirroring
  twice, leaks, weights under each `per`, the demo's picture and bad arguments to the demo.

### Bug
1. **The default `max_steps` refuses a tower that README.md says it's ample for:** "an 800 m tower in
   a starter style, even with 5,000 contacts on each wall". It's minor, since it's an error and the
   input is extreme.
   - Input: styles/town.rules, `Apartments`, `{60000, 60000, 800000}`, seed 1, the street at the front.
     Each wall has the contacts `{i % 50 * 1200, i / 50 * 8000, 1000, 1000}`, for i from 0 to 4,999.
   - Right answer: the building. With a `max_steps` of 2,500,000 it comes back, in 182,776 pieces.
   - What it did: `too_much_work`, "line 219: rule ApartmentSash was still going on the front wall
     after max_steps steps". Seeds 2 to 10 fail too.
   - Also, on 100 x 100 x 800 m with seed 1, and each wall wholly covered by equal horizontal strips,
     `Apartments` fails with 1,000 strips, and `RowHouse` and `CornerShop` with 5,000. All three are
     built if the same area is given as one contact.

### For the owner to decide
README.md or NOTES.md allows each of these, but each could hurt an artist. Here `b` is a solid, `w` is
`window w 1..2 x 1..3`, `H` is the style, and `/` stands for a new line.
1. **Should a low neighbor cost a front its whole style?** With a contact 0.6 m high along the street
   front of a 12 x 10 x 13.4 m box, no starter style has a door there (seed 1). The CornerShop also
   loses its display windows, and it and the RowHouse lose their cornices. Nothing says so.
2. **Should an endless rule be able to wait for a rare seed?**
   `rule H / 99: b / 1: Loop / rule Loop / Loop / if width < 1: b` is read without complaint, and on a
   6 m cube fails for 2 of seeds 1 to 100. It could pass in the editor and then stop a city.
3. **Should a line that can never fit go unreported?** `rule H / columns repeat 0.5+ w / else: b` gives
   a blank wall, since its copies are always too narrow. A recursion whose way out never applies gets no
   error either: `rule H / S / else: b / rule S / rows 3 b, 0.1+ S / if width < 1: b` on 6 x 6 x 12 m.
4. **Should a small wall run out of steps before its `else` is tried?** Take `rule H / F / else: b`,
   and `rule F / rows 0.1 b, 0.1+ F / rows 0.1+ F, 0.1 b / columns 0.1 b, 0.1+ F /
   columns 0.1+ F, 0.1 b / w`, which puts a window anywhere. A 4 m cube is built if it stands alone,
   and is `too_much_work` for seeds 1 to 100 if a neighbor covers one wall. NOTES.md warns of this
   only on a 400 m wall, and its rule 5 promises a building with no exception for steps.
5. **Should `too_much_work` name the rule with the mistyped repeat?** On a 10 m cube, `rule H /
   columns repeat 0.001 Strip / rule Strip / rows repeat 0.1 Brick / rule Brick / b` names `Strip`.
