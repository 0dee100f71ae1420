// Adjusts a palette until its text is readable.

import ./color
import ./pair

pub type Color = color.Color
pub type Weights = color.Weights
pub type Pair = pair.Pair
