# The newer of the two sets of old starter styles, from when a low neighbor could cost a street wall its
# cornice. It has all four styles, and protects their floors and bays as well as their pieces.
# seeds.tests compares styles/town.rules with these, so don't edit them.

solid brick
solid stone
solid cornice
solid sill
solid lintel
solid shutter
solid steps
solid pilaster
solid panel
solid sign
solid awning

window sash          0.8..1.3 x 1.4..2
window arched_sash   0.8..1.3 x 1.4..2
window balcony       1.1..1.3 x 2.1..2.3
window small_window  0.6..0.9 x 0.8..1.2
window fanlight      0.9..1.3 x 0.3..0.7
window display       1.3..3   x 1.8..2.6
window steel_window  1.6..3.2 x 1.6..2.6

door house_door    0.9..1.2 x 2..2.3
door shop_door     1..1.3   x 2.1..2.4
door service_door  0.9..1.1 x 2..2.2
door loading_door  2.6..3.4 x 2.8..3.6


# ---- Row houses ----

# From 7.4 m, a house has full stories. From 6 m it has two lower ones, and from 4.5 m it has one
# story under a parapet.
rule RowHouse
  if street: rows 3.7 HouseGround, 0.2 stone, 2.9+ Upstairs, 0.6 cornice
  else if street: rows 3.4 HouseGround, 0.1 stone, 2.2+ LowFloor, 0.3 cornice
  else if street: rows 3.7 HouseGround, 0.2 stone, 0.3+ brick, 0.3 cornice
  else if street: rows 3.7+ HouseGround, 0.3 cornice
  # A house gets its upstairs sooner than a shop does, and so sooner than Rear would give it one.
  else if height < 7.4: rows 3.5 RearGround, 2.2+ LowRearFloor, 0.15 brick, 0.15 stone
  else: Rear

rule HouseGround is floor
  columns 1.9+ Entry, repeat 1.9+ ParlorBay
  columns repeat 1.9+ ParlorBay, 1.9+ Entry
  else: Entry

rule Entry is bay
  columns 0.1+ Plinth, 0.16 stone, 1.05 Doorway, 0.16 stone, 0.1+ Plinth

rule Doorway
  rows 0.5 steps, 2.15 house_door, 0.55 fanlight, 0.2+ lintel

rule Plinth
  rows 0.5 stone, 0.1+ brick

rule ParlorBay is bay
  rows 0.5 stone, 2.9+ Bay

rule Upstairs
  rows repeat 2.9+ Floor

rule Floor is floor
  columns repeat 1.9+ UpperBay
  else: Bay

# The upstairs of a building under 7.4 m, which may be too low for a sash.
rule LowFloor is floor
  if height >= 2.9: Floor
  else: columns repeat 1.9+ LowBay
  else: LowBay

rule LowBay is bay
  columns 0.15+ brick, 0.9 LowWindow, 0.15+ brick
  else: brick

rule LowWindow
  rows 0.5+ brick, 0.1 sill, 1.2 small_window, 0.15 lintel, 0.25+ brick

rule UpperBay is bay per building
  3: Bay
  1: columns 0.2+ brick, 1.2 BalconyWindow, 0.2+ brick

rule Bay is bay per building
  3: columns 0.3+ brick, 1.1 Window, 0.3+ brick
  2: columns 0.1+ brick, 0.38 Shutter, 0.9 Window, 0.38 Shutter, 0.1+ brick
  else: columns 0.15+ brick, 0.8 Window, 0.15+ brick
  else: brick

rule Window per building
  2: rows 0.6+ brick, 0.12 sill, 1.7 sash, 0.22 lintel, 0.25+ brick
  1: rows 0.6+ brick, 0.12 sill, 1.92 arched_sash, 0.25+ brick

rule Shutter
  rows 0.6+ brick, 0.12 brick, 1.7 shutter, 0.22 brick, 0.25+ brick

rule BalconyWindow
  rows 0.2+ brick, 0.14 sill, 2.1 balcony, 0.2 lintel, 0.2+ brick


# ---- Corner shops, with apartments above ----

# From 7.4 m, a shop has full stories above it. From 6.5 m it has a lower one, and from 4.7 m it
# has a parapet.
rule CornerShop
  if street: rows 3.1 ShopFront, 0.8 Fascia, 2.9+ Upstairs, 0.6 cornice
  else if street: rows 3.1 ShopFront, 0.8 Fascia, 2.2+ LowFloor, 0.4 cornice
  else if street: rows 3.1 ShopFront, 0.8 Fascia, 0.2+ brick, 0.6 cornice
  else if street: rows 3.1 ShopFront, 0.8 Fascia, 0.2+ cornice
  else: Rear

# A seed picks a weighted line by its position, so moving the first `else` down would change shops.
rule ShopFront is floor
  else: columns 0.1+ pilaster, 1.2 ShopEntry, 0.1+ pilaster
  columns 0.35 pilaster, repeat 1.5+ Display, 1.2 ShopEntry, 0.35 pilaster
  columns 0.35 pilaster, 1.2 ShopEntry, repeat 1.5+ Display, 0.35 pilaster
  2: columns 0.35 pilaster, 1.5+ Display, 1.2 ShopEntry, 1.5+ Display, 0.35 pilaster
  else if not front: columns 0.35 pilaster, repeat 1.8+ Display, 0.35 pilaster

# A display window is 3 m wide at most, so a wider spot gets several.
rule Display
  Glazing
  else if width > 3: columns repeat 1.5+ Display
  else: panel

rule Glazing is bay per building
  rows 0.55 panel, 1.9+ display, 0.6 awning
  rows 0.55 panel, 1.9+ display

rule ShopEntry is bay
  rows 0.1 steps, 2.3 shop_door, 0.1+ panel, 0.55 fanlight

rule Fascia
  rows 0.65 sign, 0.15 stone


# ---- Warehouses ----

# From 9.3 m, a warehouse has lofts. From 5.1 m it has a parapet, and from 3 m just its ground story.
rule Warehouse
  rows 4.6 Docks, 0.3 stone, repeat 3.4+ Loft, 0.6 brick, 0.4 cornice
  else: rows 4.6 Docks, 0.2+ brick, 0.3 cornice
  else: rows 2.7+ Docks, 0.3 cornice
  else: brick

# A street wall has at least one loading door, or a service door if it's too narrow or too low.
rule Docks is floor
  if street: columns 0.5 pilaster, 4+ LoadingBay, repeat 4+ DockBay
  if street: columns 0.5 pilaster, repeat 4+ DockBay, 4+ LoadingBay
  else if street: columns 0.5 pilaster, 4+ LoadingBay
  else if street and width < 4.5: columns 0.5 pilaster, 1.4+ RearEntry, 0.5 pilaster
  else: Loft

rule LoadingBay is bay
  columns 0.2+ brick, 3 LoadingDoor, 0.2+ brick, 0.5 pilaster
  else if height < 3.7: columns 1.4+ RearEntry, 0.5 pilaster

# The lower door is only for a low story, and not for fitting under a neighbor.
rule LoadingDoor
  rows 0.5 stone, 3.2 loading_door, 0.35 lintel, 0.2+ brick
  else if height < 4.25: rows 0.5 stone, 2.8 loading_door, 0.25 lintel, 0.15+ brick

rule DockBay is bay
  2: LoadingBay
  2: LoftBay
  1: columns 0.4+ brick, 1 ServiceDoor, 1.6+ brick, 0.5 pilaster

rule ServiceDoor
  rows 0.3 steps, 2.1 service_door, 0.2 lintel, 0.1+ brick

rule Loft is floor
  columns 0.5 pilaster, repeat 4+ LoftBay
  else: brick

rule LoftBay is bay
  columns 3.5+ LoftPanel, 0.5 pilaster

rule LoftPanel per building
  columns 0.2+ brick, 2.8 LoftWindow, 0.2+ brick
  columns 0.1+ brick, 1.6 LoftWindow, 0.1+ brick, 1.6 LoftWindow, 0.1+ brick
  else: brick

rule LoftWindow
  rows 0.7+ brick, 0.12 sill, 2 steel_window, 0.25 lintel, 0.3+ brick


# ---- Apartments ----

# From 7.4 m, a block has full stories. From 6 m it has two lower ones. All of its walls have their
# floors at the same heights, so a floor's arches run around the corner.
rule Apartments
  rows 3.7 ApartmentGround, 0.2 stone, repeat 2.9+ ApartmentFloor, 0.6 cornice
  else: rows 3.4 ApartmentGround, 0.1 stone, 2.2+ ApartmentFloor, 0.3 cornice
  else: RowHouse

rule ApartmentGround is floor
  if street: HouseGround
  else: RearGround

rule ApartmentFloor is floor
  columns repeat 1.9+ ApartmentBay
  else: ApartmentBay

# Each of these fits any floor from 2.9 m high, so that a column's choice holds all the way up.
rule ApartmentBay is bay per column
  3: columns 0.3+ brick, 1.1 ApartmentWindow, 0.3+ brick
  2 if street: columns 0.2+ brick, 1.2 BalconyWindow, 0.2+ brick
  1 if not street: columns 0.3+ brick, 0.7 SmallWindow, 0.3+ brick
  else: columns 0.15+ brick, 0.8 ApartmentWindow, 0.15+ brick
  else: brick

rule ApartmentWindow
  rows 0.6+ brick, 0.12 sill, 1.9 ApartmentSash, 0.25+ brick
  else if height < 2.9: rows 0.35+ brick, 0.1 sill, 1.6 ApartmentSash, 0.15+ brick

# These have the same opening, so that wherever one fits, the other does.
rule ApartmentSash per floor
  2: rows 1.4+ sash, 0.2 lintel
  1: rows 1.4+ arched_sash, 0.2 brick


# ---- Backs and sides, and any front that's too small for its style ----

# The first two lines need 7.4 and 6.5 m, as CornerShop's do, so all walls have the same stories.
rule Rear
  rows 3.9 RearGround, repeat 2.9+ RearFloor, 0.45 brick, 0.15 stone
  else: rows 3.9 RearGround, 2.2+ LowRearFloor, 0.25 brick, 0.15 stone
  else: rows 3.9 RearGround, 0.45+ brick, 0.15 stone
  else: rows 2.7+ RearGround, 0.15 stone
  else: brick

rule RearGround is floor
  if back: columns 2.4+ RearEntry, repeat 2.4+ RearBay
  if street: columns 1.4+ RearEntry, repeat 2.4+ RearBay
  else if street: RearEntry
  else: RearFloor

rule RearEntry is bay
  columns 0.2+ brick, 1 ServiceDoor, 0.2+ brick

rule RearFloor is floor
  columns repeat 2.4+ RearBay
  else: brick

rule LowRearFloor is floor
  if height >= 2.9: RearFloor
  else: columns repeat 2.4+ LowBay
  else: brick

rule RearBay is bay
  3: columns 0.3+ brick, 0.9 Window, 0.3+ brick
  1: columns 0.3+ brick, 0.7 SmallWindow, 0.3+ brick
  1: brick

rule SmallWindow
  rows 1.2+ brick, 0.1 sill, 1 small_window, 0.15 lintel, 0.3+ brick
