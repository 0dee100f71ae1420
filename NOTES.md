# Notes

## Rules that must always hold
1. If I'm told that it worked, every pair has its contrast, and every limit, kept side and spacing holds, in the eight-bit colors that I get back.
2. My locked colors never change.
3. Whatever my design, a palette that already passes comes back byte for byte.
4. If there's no repair, none of my colors is altered, and I'm told which pairs are at fault. No other refusal alters a color either.
5. A color keeps its hue and its opacity. Only its lightness shifts.
6. I'm never told that a pair is impossible when the search merely gave up, or when it could pass within my design, along with the pairs that aren't listed. To pass is to have the ratio, with or without a headroom.
7. A repair leaves every pair with its ratio plus my headroom, in the eight-bit colors that I get back. A pair that passed with less than that keeps at least the contrast that it had.

## Other rules
- The same arguments always give the same answer.
- Malformed arguments are checked in this order:
  1. The weights.
  2. Each pair in turn: its ratio, its positions and its backgrounds.
  3. The design's limits, and then its kept sides, each in order.
  4. Each spacing in turn: its ratio, both surfaces' positions, and their opaque layers.
  5. The headroom.
- A ratio has to be finite and at least 1. A pair's ratio that no colors could reach, such as 22, is listed as impossible and isn't a mistake.
- A position or a `max_steps` above 2^56, such as `usize::MAX`, is rejected as an invalid argument before the call begins.
- Since its hue is kept, a color never becomes pure black or white unless it was a gray. A pair that only those could satisfy is listed.
- When pairs conflict, those that pass as given are kept, then those that one more shift of one color repairs, and then the rest, each in the caller's order. If the first searches give up, a pair that one shift repairs may come after some of the rest. So a shorter list may exist.
- A copy of a pair has the same text, backgrounds and ratio. It's listed whenever the first is, and for the same reason.
- A spacing compares brightness with no tolerance, so surfaces that differ or cross only by float rounding still do.
- A kept side holds even if its pair is listed.
- A ratio and the headroom are added as floats, and the sum isn't capped at 21.
- A pair is `NoHeadroom` even if all that's in its way is the contrast that a passing pair has to keep. If the steps run out before it's told from `Impossible`, it's `OutOfSteps`.
