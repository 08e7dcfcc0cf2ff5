// The starter styles, and the streets that they're tried on.

import /core/geometry { Side }

pub const town: [u8] = embed "../../styles/town.rules"

pub const row_house = "RowHouse"
pub const corner_shop = "CornerShop"
pub const warehouse = "Warehouse"
pub const apartments = "Apartments"

pub const starter_styles: List<Text> = [row_house, corner_shop, warehouse, apartments]

pub const corner_streets: List<Side> = [:front, :right]

// Between them, these have each wall on the street and off it.
pub const street_plans: List<List<Side>> = [corner_streets, [:back, :left]]
