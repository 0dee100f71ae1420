# Reviews

## 2027-01-08, after the headroom ticket
One bug, in how long a hostile theme takes. No wrong answer, changed lock or panic was seen. Everything here used the released crate from Rust, WCAG's weights and the default steps, unless it says otherwise.

### Bug: `max_steps` doesn't stop a hostile theme in seconds if it has many pairs or spacings
**Input.** Call `repair` on 11 opaque, unlocked colors, all #808080, with these pairs in this order:
1. For each text from 0 to 8, that text on each earlier color, needing 1.5. These 36 pairs can't all pass.
2. Color 0 on color 9, needing 1.
3. N copies of color 9 on color 10, needing 1. Any palette passes these, and the pair in step 2.

**Right answer.** A refusal within seconds, whatever N is. README.md says that `max_steps` limits the search so that a hostile theme can't keep it busy, and leaves out only the setup. nudge.stet says that the default "stops a hostile one in seconds". A marketplace's themes come from strangers.

**What it did.** The refusal is true, with pair 35 `OutOfSteps`, but the same steps take longer as N grows:

| N | 0 | 100,000 | 300,000 | 1,000,000 | 2,000,000 |
|-|-|-|-|-|-|
| Time | 3 s | 9 s | 25 s | 90 s | 160 s |

- It isn't the setup. Without the pair in step 2, a million copies take 3.6 s.
- It isn't the repeats. A million different pairs that need 1, among 2,000 more colors linked to color 9, take 90 s too.
- `repair_with_design` has it too. With color 10 black, and a million spacings of ratio 1 between colors 9 and 10 in place of step 3, it takes 90 s. README.md gives 30 s for its slowest search, and about the same for a million spacings.

An honest theme is unlikely to meet this, but limiting the number of colors doesn't prevent it.

### Gaps for the owner to decide
README.md or NOTES.md allows each of these, but they could hurt a user.
1. **A repair with a headroom can get a good pair flagged.** A locked white label is on a #bbbbbb button and needs 3. Text #333333 is on a locked black tint of opacity 13 on that button, needs 4.5, and has 5.89. With a headroom of 0.3, the button becomes #8d8d8d and the text #1f1f1f. The second pair now has 4.53, or 4.47 if the blend is rounded down, which is what the ticket set out to stop. With a headroom of 0.1 to 1, that checker newly flagged a pair in 3% of generated themes of up to 47 colors, and in 27% at 300 colors.
2. **`NoHeadroom` on every listed pair doesn't mean that less headroom will do.** Text #777777 needs 4.5 on both locked #6e6e6e and locked #7d7d7d. A headroom of 1 lists both pairs as `NoHeadroom`. A headroom of 0 lists the second as `Impossible`.
3. **A theme that can be repaired may be refused as `OutOfSteps`.** For themes built from a known repair with a headroom, and with a design, that was 1 in 18,157 at up to 47 colors, 4 in 723 at 300, and 15 in 192 at 1,000. With no design, it was 1 in 89 at 3,000 colors, and that one is refused with a headroom of 0 too.
4. **A headroom can turn a quick repair into giving up.** White text of opacity 97 needs 3.5 on white of opacity 20, #6f42c1 of 38 and #20c997 of 38, on #1e1e1e, all unlocked. It's repaired at once with a headroom of 0, and is `OutOfSteps` with 0.3. Beside 20 such stacks, an unrelated pair that can be repaired (#888888 on #999999, needing 15) is listed too.
5. **Repeated pairs use up the steps,** as they might if the service sends one for each selector. A theme of 40 colors listed 10 of its 98 pairs, all `Impossible`. With each pair sent 1,000 times, it listed 47% of them, all `OutOfSteps`. One that can be repaired was refused with each pair sent 10,000 times. Both had a headroom of 0.3.

### What else was tried
- The ticket's cases 1 to 5, README.md's three programs, and the edges of the headroom, ratios, weights, positions and steps. Also empty lists, clear text, a color on itself and colors that are nearly gray.
- 3,211 small themes with two unlocked colors against trying every shade, and 8,322 with more against moving any two colors. None was wrongly refused by that test, or had a repair more than 1.3 times as far.
- About 8,000 themes in the style of Bootstrap and Material, and 50,000 built from a known repair, each judged by the separate formulas in the Rust tests. The farthest repair was 4.6 times as far as the known one.
- A headroom of 0, and `repair`, against the build from before the ticket, on 400 themes with various limits on steps. The answers were the same, and `repair` took as long on 5,000 colors.
- One page under 100,000 texts, a chain of 100,000 colors, a stack of 1,000 tints, and eight threads calling at once.

## 2027-01-08, a second look
One more bug, also about time. No wrong answer, changed lock or panic was seen. The code is the same as above, and so are the defaults: the released crate, WCAG's weights and the default steps, with a headroom of 0.

A **stack** below is a page with white tints nested on it, all unlocked. Each level has a spacing from the one beneath, as `[1, 0]` from `[0]` and `[2, 1, 0]` from `[1, 0]`. Its one pair is white text on the top level, needing 4.5. Opacities are out of 255.

### Bug: a generous `max_steps` turns a repair of 3 ms into minutes
**Input.** Call `repair_with_design` on a stack of 8 colors: a #121212 page, six tints of opacity 10, text of opacity 138, and spacings of 1.05. The pair has 4.13. Give a `max_steps` of 2^56, the most that's allowed.

**Right answer.** The page becomes #070707, in about the time that a small limit takes. That shift of one color is all that it needs. README.md gives `max_steps` as a guard against hostile themes, and `Reason::OutOfSteps` suggests raising it, as gap 1 below requires. Raising it shouldn't slow a theme that's repaired well within the old limit.

**What it did.** Each call that ended gave that same palette, in a time that follows the limit:

| `max_steps` | 1,000,000 | the default | 2 billion | 20 billion | 2^56 |
|-|-|-|-|-|-|
| Time | 3 ms | 0.4 s | 4 s | 40 s | not done after 7 minutes |

Two other stacks of six tints did the same. With 2^56, those of five tints that were tried took up to 48 s, and themes with four took up to 19 s. It wasn't seen without a design, and at the default steps it costs about half a second.

### Gaps for the owner to decide
1. **Small themes with nested panels are refused far more often than README.md's 1 in 15,000.** Take a stack with a #121212 page, five tints of opacity 15, text of opacity 138, and spacings of 1.1. It's `OutOfSteps`. Yet with a limit of 64 on every color, which only asks for more, it's repaired in 11 ms: the page becomes #030303, and the tints #ffffff, #e6e6e6, #e1e1e1, #dbdbdb and #d4d4d4. Two billion steps find that too. A separate search found a repair for a refused theme in 74 of 279 generated stacks of five tints, and in 18 of 2,490 with four tints of various hues. One theme with three tints had this too, with a headroom of 0.3.
2. **When the steps run short, a far repair comes back as a plain success.** On a locked white page, #dc3545 needs 4.5 on the page, on a black tint of opacity 13, and on a #0dcaf0 tint of 26. Black text of opacity 138 needs 3 on the second tint. The default steps just make the red #d22b3b. With 3,000 steps, the red stays and the tints become #f6f6f6 and #e5fbff, so both panels vanish, which is 769 times as far. At the default steps, it was just as far as one of 1,000 small themes sent in one call. With 100 unrelated themes in a call, about 2,000 colors in all, 28 to 45 were over twice as far as they are alone. With 30, none was.

### What else was tried
Answers were judged by the separate formulas in the Rust tests.
- 20,000 themes with cards, hover tints, buttons and badges, each with its pairs in four orders. None that was refused was repaired in another order. Two repairs were over twice as far as another order's. The worst, at 4.8 times, turned a white page black.
- About 17,000 readable themes of 12 to 1,000 colors with one failing pair added, against moving just its two colors. None was wrongly refused, and 7 were over twice as far, the worst 11 times.
- 6,000 themes with seven other sets of weights, such as all on one channel, each at seven limits on steps from 0 up. More steps never lost a repair, and a repair sent back in came out unchanged.
- The crate's wrapper, under `Limits::memory` from 1 byte to 4 MB and on thread stacks from 16 KB. A stopped call never altered a color. Memory stayed level over 600,000 calls, 30,000 threads and 40,000 stopped calls.
- The messages of most mistakes, a position or a limit of `usize::MAX`, a ratio of `f64::MAX`, and headrooms of -0.0 and 5e-324.
