// A wall's floors and bays.

import ./geometry { Rect }
import ./grammar { Mark }

// A floor or a bay. The name of the rule that fills it is borrowed from the rules.
pub data Region { mark: Mark, rule: Str, rect: Rect }

// The floor and the bay that something is in, by their positions among its wall's regions.
pub data Within { floor: Size? = none, bay: Size? = none }

pub fn Within.get(self, mark: Mark) -> Size? {
  match mark {
    :floor => @floor
    :bay => @bay
  }
}

pub fn Within.entering(self, mark: Mark, index: Size) -> Within {
  match mark {
    :floor => Within { ..self, floor: index }
    :bay => Within { ..self, bay: index }
  }
}
