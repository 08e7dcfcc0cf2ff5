// The starter styles, the streets that they're tried on, and what their labels mean.

import /core/geometry { Rect, Side }
import /facade { Facade }
import ./walls { rects, windows }

pub const town: [u8] = embed "../../styles/town.rules"

pub const row_house = "RowHouse"
pub const corner_shop = "CornerShop"
pub const warehouse = "Warehouse"
pub const apartments = "Apartments"

pub const starter_styles: List<Text> = [row_house, corner_shop, warehouse, apartments]

pub const corner_streets: List<Side> = [:front, :right]

// Between them, these have each wall on the street and off it.
pub const street_plans: List<List<Side>> = [corner_streets, [:back, :left]]

// The windows that make a story, so not the fanlight over a door.
pub fn story_windows(facade: Facade) -> List<Rect> {
  windows(facade).filter(piece => piece.label != "fanlight").map(piece => piece.rect)
}

pub fn has_slim_trim(facade: Facade) -> Bool {
  (rects(facade, "cornice") + rects(facade, "lintel")).all(rect => rect.height <= 800)
}
