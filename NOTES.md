# Notes

## Open questions
SPEC.md is a short brief. These are the readings that were chosen where it's silent.

- **What is behind a translucent background?** The caller says, by listing a pair's backgrounds down to an opaque one. A pair with none is refused, since a guess of white could approve text that nobody can read on a dark page.
- **How exactly is a hue preserved?** To within 2 degrees of HSL hue. So a color never becomes pure black or white unless it was a gray, and a pair that only those could satisfy is reported.
- **May dark text become light text?** Yes, if that's the nearest repair that is found.
- **Which pairs are listed when several conflict?** Pairs that pass as given are kept, then those that a shift of one color repairs, and then the rest, each in the caller's order. So a pair is only listed if it had to be, given those that were kept, but a shorter list may exist.

## Rules that must always hold
1. If I'm told that it worked, every pair has its contrast in the eight-bit colors that I get back.
2. My locked colors never change.
3. A palette that already passes comes back byte for byte.
4. If there's no repair, none of my colors is altered, and I'm told which pairs are at fault.
5. A color keeps its hue and its opacity. Only its lightness shifts.
6. I'm never told that a pair is impossible when the search merely gave up.

## Other rules
- Malformed arguments are refused even if the pairs would pass, and only the first mistake is reported. The weights come first, and then each pair in turn: its ratio, its positions and its backgrounds.
- A ratio has to be finite and at least 1. One that no colors could reach, such as 22, is listed as impossible and isn't a mistake.
- A position or a `max_steps` above 2^56, such as `usize::MAX`, is rejected as an invalid argument before the call begins.
- A shift adds the same amount to each channel. When a channel has no more room, the color fades toward black or white.
- A color that no chain of pairs links to a failing pair never changes, and nor does a layer that's clear or covered wherever it's used.
- The same arguments always give the same answer.
