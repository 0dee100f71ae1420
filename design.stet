// What a theme's author wants a repair to keep.

import ./color { Color }
import ./shades { shades_of }

// The given palette always keeps its own design.
pub data Design { limits: List<Limit> = [] }

// The most that any of a color's red, green and blue may change. A limit of 0 acts as a lock.
pub data Limit { color: Size, max_change: u8 }

// Why a design is malformed. Each case has a position in one of the design's lists, from 0.
pub type DesignMistake = unknown_limit_color(limit: Size)

DesignMistake is Shown {
  fn text(self) -> Text {
    match self {
      :unknown_limit_color(limit) => "limit {limit} names a color that isn't in the palette"
    }
  }
}

pub fn Design.find_mistake(self, palette: [Color]) -> DesignMistake? {
  for at, limit in @limits {
    if limit.color >= palette.size { return :unknown_limit_color(at) }
  }

  none
}

// Returns each color's shades that are within all of its limits.
pub fn Design.allowed_shades(self, palette: [Color]) -> List<List<Color>> {
  var shades = palette.map(color => shades_of(color))
  for limit in @limits {
    given = palette[limit.color]
    shades[limit.color].retain(shade => shade.largest_change(given) <= limit.max_change)
  }

  shades
}
