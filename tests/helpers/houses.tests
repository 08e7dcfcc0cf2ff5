// A small house with floors and bays, in three forms, each with a lot that it fits.

import /facade { Block }
import ./lots { Lot }

pub const house = """
  solid brick
  solid band
  window plain 0.5+ x 0.5+
  window arched 0.5+ x 0.5+
  rule House
    rows repeat 3+ Story, 0.5 band
  rule Story is floor
    columns 0.5 brick, repeat 2+ Slot
  rule Slot is bay
    Glass
  rule Glass
    3: plain
    1: arched
    else: brick

  """

pub const house_lot = Lot {
  style: "House",
  block: Block { width: 6500, depth: 4500, height: 9500 },
}

// House's one line, which tests replace.
pub const house_line = "rows repeat 3+ Story, 0.5 band"

// The house with its floors inside its bays.
pub const upright = house
  .replace(house_line, "columns repeat 2+ Slot")
  .replace("is bay\n  Glass", "is bay\n  rows repeat 3+ Story")
  .replace("columns 0.5 brick, repeat 2+ Slot", "Glass")

pub const upright_lot = Lot { ..house_lot, block: Block { width: 6000, depth: 4000, height: 9000 } }

// The house with a line that never fits, and with floors inside a floor.
pub const tall = house.replace(
  house_line,
  "rows 3 Story, 3 Story, 5.9+ band, 0.1 plain\nelse: rows 3 band, 3 Story, 3+ Tall",
) + "rule Tall is floor\nrows repeat 3+ Story"

pub const tall_lot = Lot { ..house_lot, block: Block { ..house_lot.block, height: 12_000 } }
