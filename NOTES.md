# Notes

## Open questions
SPEC.md is a short brief. These are the readings that were chosen where it's silent.

- **What is behind a translucent background?** The caller says, by listing a pair's backgrounds down to an opaque one. A pair with none is refused, since a guess of white could approve text that nobody can read on a dark page.
- **How exactly is a hue preserved?** To within 2 degrees of HSL hue. So a color never becomes pure black or white unless it was a gray, and a pair that only those could satisfy is reported.
- **May dark text become light text?** Yes, if that's the nearest repair that is found.
- **How far is too far?** There's no limit, so a distant repair is still a success. #ff0000 can come back as #030000, which looks black, and a light theme can come back dark. The alternative is a limit on each color's shift, past which the pair is listed.
- **Which pairs are listed when several conflict?** Pairs that pass as given are kept, then those that one more shift of one color repairs, and then the rest, each in the caller's order. So an `Impossible` pair had to be listed, given those that were kept, but a shorter list may exist.
- **Is it enough to give up on a hopeless pair?** Text that's too faint to pass on three or more unlocked tints is often listed as `OutOfSteps`, after most of a second, and not as `Impossible`. About 20 such pairs use up the default steps, and then pairs that could be repaired are listed too. Deciding them would take tighter bounds on translucent text.
- **Should a ratio that's missed only by float rounding pass?** It doesn't. With the weights 0.299, 0.587 and 0.114, black on white has 20.999999999999996, so a ratio of 21 is `Impossible`. A tolerance would pass it, but the service's own check of the result might then disagree.

## Rules that must always hold
1. If I'm told that it worked, every pair has its contrast in the eight-bit colors that I get back.
2. My locked colors never change.
3. A palette that already passes comes back byte for byte.
4. If there's no repair, none of my colors is altered, and I'm told which pairs are at fault.
5. A color keeps its hue and its opacity. Only its lightness shifts.
6. I'm never told that a pair is impossible when the search merely gave up.

## Other rules
- Malformed arguments are refused even if the pairs would pass, and only the first mistake is reported. The weights come first, and then each pair in turn: its ratio, its positions and its backgrounds.
- A ratio has to be finite and at least 1. One that no colors could reach, such as 22, is listed as impossible and isn't a mistake.
- A position or a `max_steps` above 2^56, such as `usize::MAX`, is rejected as an invalid argument before the call begins.
- A shift adds the same amount to each channel. When a channel has no more room, the color fades toward black or white.
- A color that no chain of pairs links to a failing pair never changes, and nor does a layer that's clear or covered wherever it's used.
- The same arguments always give the same answer.
