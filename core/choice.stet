// Puts a rule's lines in the order in which they're tried at a spot.
//
// There's no stream of random numbers for one choice to take from another. Each spot has a key,
// which comes from the seed and the path that led to it, and the key alone decides the order.
// Spots that share a choice use one key, so each takes the first line that fits it from one order.

import fnv
import splitmix
import ./geometry { Rect, Side, Wall }
import ./grammar { Option, Rule }
import ./regions { Region, Within, rect_of }

// Returns one of a key's many children, which look unrelated to it and to each other.
pub fn derive(key: u64, index: Size) -> u64 {
  splitmix.mix(splitmix.mix(key) +% u64(index + 1) *% splitmix.increment)
}

// Returns the key that a rule chooses by, at a spot that has the key `spot_key`. A rule goes by its
// name and not its position, so that adding another rule above it changes nothing.
pub fn key_for(
  rule: Rule,
  seed: u64,
  spot_key: u64,
  side: Side,
  within: Within,
  regions: [Region],
) -> u64 {
  match (rule.scope, within.floor, within.bay) {
    (some(:building), _, _) => building_key(rule, seed)
    (some(:floor), some(floor), _) => derive(building_key(rule, seed), rect_of(regions, floor).y)
    (some(:column), _, some(bay)) => {
      Rect { x, width, .. } = rect_of(regions, bay)
      derive(derive(derive(building_key(rule, seed), Int(side)), x), width)
    }
    else => derive(spot_key, 0)
  }
}

fn building_key(rule: Rule, seed: u64) -> u64 { splitmix.mix(seed) ^ fnv.hash_64(rule.name) }

pub data Candidate { option: read Option, time: F64 }

// Adds the lines whose conditions hold, with the one to try first at the end.
//
// The lines run a race, in which each takes a random time that's exponential with its weight as the
// rate. Whichever lines turn out to fit, each of those is then the first of them in proportion to
// its weight. An `else` line never finishes, so those are tried last, from the top.
pub fn line_up(edit untried: List<Candidate>, rule: Rule, spot: Rect, wall: Wall, key: u64) {
  from rule

  spec first_added = old untried.size

  // The lines of the rules further out are left alone.
  claim untried.size >= first_added and identical(untried[..first_added], old untried)

  // Only this rule's lines are added, and only if their conditions hold.
  claim every candidate in untried[first_added..] {
    rule.options.has(candidate.option) and candidate.option.is_allowed(spot, wall)
  }

  // None of those is left out, and each is added once.
  claim untried.size - first_added == rule.options.count(option => option.is_allowed(spot, wall))
  claim every option in rule.options {
    if option.is_allowed(spot, wall) {
      any candidate in untried[first_added..] { candidate.option == option }
    }
  }

  first = untried.size
  for index, option in reverse rule.options {
    if not option.applies(spot, wall) { continue }

    time = match option.weight {
      some(_) if rule.options.size == 1 => 0.0
      some(weight) => -fraction(derive(key, index)).ln() / F64(weight)
      none => F64.infinity()
    }

    untried.push(Candidate { option, time })
  }

  untried[first..].sort_by(candidate => -candidate.time)
}

// Turns random bits into a number above 0, and up to 1.
fn fraction(bits: u64) -> F64 { F64((bits >> 11) + 1) / F64(1 << 53) }
