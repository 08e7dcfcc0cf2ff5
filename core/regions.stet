// A wall's floors and bays, and their numbers.

import ./geometry { Rect, are_apart, contains }
import ./grammar { Mark }

// A position among a wall's regions. Every part and piece holds two, so a wider type would show in
// the time and the memory that a wall takes.
pub type RegionIndex = u32

// A floor or a bay. The name of the rule that fills it is borrowed from the rules.
pub data Region {
  mark: Mark,
  rule: Str,
  rect: Rect,
  // The floor that a bay is inside.
  floor: RegionIndex?,
  number: Size = 0,
}

// The floor and the bay that something is in.
pub data Within { floor: RegionIndex? = none, bay: RegionIndex? = none }

pub fn Within.get(self, mark: Mark) -> RegionIndex? {
  match mark {
    :floor => @floor
    :bay => @bay
  }
}

// Whether this says that its floor, or its bay, is the region at a position.
pub spec fn Within.is_in(self, mark: Mark, position: Int) -> Bool {
  (if mark is :floor { @floor } else { @bay }) is some(index) and index == position
}

pub fn Within.entering(self, mark: Mark, index: RegionIndex) -> Within {
  match mark {
    :floor => Within { ..self, floor: index }
    :bay => Within { ..self, bay: index }
  }
}

// Whether the floor and the bay, if any, are among the first `count` regions.
pub spec fn is_among(within: Within, count: Int) -> Bool {
  (within.floor is not some(floor) or floor < count)
    and (within.bay is not some(bay) or bay < count)
}

// Whether a spot is inside its own floor and bay, and clear of the rest of the first `count`
// regions.
pub spec fn sits(spot: Rect, within: Within, regions: [Region], count: Int) -> Bool {
  count <= regions.size and is_among(within, count) and every at in 0..count {
    if within.is_in(:floor, at) or within.is_in(:bay, at) {
      contains(regions[at].rect, spot)
        and within.is_in(:floor, at) == (regions[at].mark is :floor)
        and within.is_in(:bay, at) == (regions[at].mark is :bay)
    } else {
      are_apart(regions[at].rect, spot)
    }
  }
}

pub fn rect_of(regions: [Region], index: RegionIndex) -> Rect {
  (regions.get(index) else panic("a region outlasts what's in it")).rect
}

// Floors are numbered in one series, upward. Bays are numbered from the left, in one series for
// each height at which a floor begins, and in another if they're in no floor.
data Rank { series: Int, position: Int, index: Size }

const floors = -2
const floorless_bays = -1

fn rank(regions: [Region], region: Region, index: Size) -> Rank {
  if region.mark is :floor {
    return Rank { series: floors, position: region.rect.y, index }
  }

  series = if region.floor is some(floor) { rect_of(regions, floor).y } else { floorless_bays }
  Rank { series, position: region.rect.x, index }
}

// Gives all of a wall's floors and bays their numbers.
pub fn number(edit regions: [Region]) {
  claim every at, region in regions {
    region.mark == (old regions)[at].mark and region.rect == (old regions)[at].rect
  }

  var ranks = List<Rank>()
  for index, region in regions { ranks.push(rank(regions, region, index)) }
  ranks.sort_by(each => (each.series, each.position))

  var count: Size = 0
  for at, next in ranks {
    if at == 0 or ranks[at - 1].series != next.series {
      count = 0
    } else if ranks[at - 1].position != next.position {
      count += 1
    }

    regions[next.index].number = count
  }
}
