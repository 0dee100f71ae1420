# Notes

## Open questions
- Should a larger `max_steps` stop buying a nearer repair? An easy theme has to come back about as soon under any larger limit, but a repair may also be far when the steps run short. For now, finding a repair takes no longer, and bringing it nearer goes on until it gains nothing. That only shows on thousands of colors: 10,000 took 1.2 s at the default and 17 s with 2^56, for a repair a quarter nearer.

## Rules that must always hold
1. If I'm told that it worked, every pair has its contrast, and every limit, kept side and spacing holds, in the eight-bit colors that I get back.
2. My locked colors never change.
3. Whatever my design, a palette that already passes comes back byte for byte.
4. If there's no repair, none of my colors is altered, and I'm told which pairs are at fault. No other refusal alters a color either.
5. A color keeps its hue and its opacity. Only its lightness shifts.
6. I'm never told that a pair is impossible when the search merely gave up, or when it could pass within my design, along with the pairs that aren't listed. To pass is to have the ratio, with or without a headroom.
7. A pair that a repair rescues has my headroom, in the eight-bit colors that I get back.
8. A repair never leaves a pair that passed with less than its ratio plus my headroom, or than it had if that's less, in the eight-bit colors that I get back.
9. A headroom of 0 gives the same answers as asking for none.

## Other rules
- Malformed arguments are refused even if the pairs would pass, and only the first mistake is reported. The weights come first, and then each pair in turn: its ratio, its positions and its backgrounds.
- A pair with no opaque background is refused, since a guess of white could approve text that nobody can read on a dark page.
- A ratio has to be finite and at least 1. One that no colors could reach, such as 22, is listed as impossible and isn't a mistake.
- A ratio that's missed only by float rounding still fails.
- A position or a `max_steps` above 2^56, such as `usize::MAX`, is rejected as an invalid argument before the call begins.
- A shift adds the same amount to each channel. When a channel has no more room, the color fades toward black or white.
- A hue is kept to within 2 degrees. So a color never becomes pure black or white unless it was a gray, and a pair that only those could satisfy is listed.
- Without a design, text may cross its background and a shift has no limit. #ff0000 can come back as #030000, and a light theme can come back dark.
- When pairs conflict, those that pass as given are kept, then those that one more shift of one color repairs, and then the rest, each in the caller's order. If the first searches give up, a pair that one shift repairs may come after some of the rest. So a shorter list may exist.
- A pair with the same text, backgrounds and ratio as an earlier one is a copy. It takes no steps and changes no answer, and it's listed at its own position, for the same reason, whenever the first is.
- A hopeless pair may be listed as out of steps, as text that's too faint to pass on three or more unlocked tints often is. About 20 such pairs use up the default steps, and then pairs that could be repaired are listed too.
- A color that no chain of pairs and spacings links to a failing pair never changes, and nor does a layer that's clear or covered wherever it's used.
- The same arguments always give the same answer.

### A design
- A limit is the most that any of a color's red, green and blue may change. All of a color's limits hold. A limit of 0 acts as a lock, so that color links nothing.
- Of a spacing's two surfaces, the one that's brighter as given never becomes the darker. Their contrast stays at least the ratio, or what they had as given if that's less.
- If the two are equally bright as given, the spacing asks nothing and links nothing. Brightness is compared with no tolerance, as ratios are, so surfaces that differ or cross only by float rounding still do.
- A kept side is a spacing of ratio 1 between a pair's flattened text and its flattened background. It holds even if that pair is listed.
- The design never gives way, so a refusal lists only pairs. Those that aren't listed can all pass while the whole design is kept.
- A design's mistakes come after those of the weights and the pairs: its limits, then its kept sides, and then its spacings, each in order. Within a spacing, the ratio comes first, then both surfaces' positions, and then their opaque layers.

### A headroom
- The ratio and the headroom are added as floats, and the sum isn't capped at 21.
- The pairs that a refusal doesn't list can all be repaired together, headroom included. A pair is `NoHeadroom` even if all that's in its way is another pair's headroom, or the contrast that a passing pair has to keep.
- Telling `NoHeadroom` from `Impossible` takes steps. If they run out first, the pair is `OutOfSteps`.
- A headroom below 0, above 1 or not a number is refused even if every pair passes. That mistake comes after all others, the design's included.
