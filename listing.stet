// What a refusal says of each pair that it lists.
//
// The planner is given each different pair once, so inside it `Unmet.pair` is a position in
// `Distinct.pairs`. `Distinct.list_copies` turns that into the caller's positions.

// A pair that fails in the given palette, and that couldn't be repaired.
pub data Unmet {
  // Its position among the pairs that were passed in.
  pair: Size,
  // The contrast that it has in the given palette.
  contrast: F64,
  reason: Reason,
}

pub type Reason =
  // No shades pass this pair along with those that aren't listed, even with no headroom.
  | impossible
  // The search stopped before it knew. A larger `max_steps` may find a repair.
  | out_of_steps
  // Some shades pass this pair along with those that aren't listed, but none have the headroom too.
  // Only a call with a headroom gives this reason.
  | no_headroom
