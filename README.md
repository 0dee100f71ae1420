# nudge

nudge makes a theme's text readable. You give it a palette, and the pairs of text and background that appear together. It makes colors lighter or darker, in place, until every pair has enough contrast. It keeps each hue, and never touches a locked color. If it finds no repair, it changes nothing and lists the pairs that it couldn't satisfy. It's a library for Rust, written in Stet.

## Running a repair
Build the crate in this folder. Then add `stet_nudge = { path = "dist/rust" }` to your dependencies, with the path from your Cargo.toml.

    stet release nudge.stet --lib rust -o dist/rust

This program darkens a link that's on a faint panel.

```rust
use stet_nudge::{repair, stet, Color, Pair, Refusal, DEFAULT_MAX_STEPS, WCAG_WEIGHTS};

fn main() -> Result<(), Box<dyn std::error::Error>> {
    let mut palette = [
        Color { red: 0x4d, green: 0xab, blue: 0xf7, alpha: 255, is_locked: false }, // a link
        Color { red: 0, green: 0, blue: 0, alpha: 13, is_locked: true },            // a faint panel
        Color { red: 255, green: 255, blue: 255, alpha: 255, is_locked: true },     // the page
    ];
    let pairs = [Pair { text: 0, backgrounds: vec![1, 2], min_ratio: 4.5 }];

    match repair(&mut palette, &pairs, &WCAG_WEIGHTS, DEFAULT_MAX_STEPS) {
        Ok(changed) => {
            let Color { red, green, blue, .. } = palette[0];
            println!("changed {changed:?}, and the link is now #{red:02x}{green:02x}{blue:02x}");
        }
        Err(stet::Error::Failed(Refusal::Unsatisfied(unmet))) => println!("no repair: {unmet:?}"),
        Err(mistake) => return Err(mistake.into()),
    }
    Ok(())
}
```

It prints:

    changed [0], and the link is now #1371bd

A pair names its colors by their positions. Its backgrounds go from the nearest to the farthest, and one has to be opaque. Layers are blended in sRGB and rounded to eight bits each, and the contrast is WCAG 2's ratio, unrounded. The weights say how much linear red, green and blue add to brightness. None may be negative, and they add up to 1, give or take 0.01.

You get the nearest repair that the search finds, by the sum of the squared changes to the channels. A hostile theme could keep a search busy for years, so the last argument, `max_steps`, limits it.

A refusal gives a reason for each pair that it lists. The pair is `Impossible` if it can't pass along with the unlisted pairs, and `OutOfSteps` if the search stopped before it knew. Sending a pair again takes no steps and changes no answer, and each copy is listed at its own position.

Once the crate is built, you can also try the small caller in hosts/rust, which reviews a sample theme. Name some of its colors to lock them, and add `--design` to keep its design.

    cargo run --manifest-path hosts/rust/Cargo.toml
    cargo run --manifest-path hosts/rust/Cargo.toml -- link page
    cargo run --manifest-path hosts/rust/Cargo.toml -- --design

## Keeping a design
`repair` may shift a color any distance, merge a panel into its page, turn dark text light, or turn a whole theme dark. To prevent that, call `repair_with_design`, which takes three lists of what to keep. With all three empty and a headroom of 0, it gives the same answers as `repair`.

- A **limit** is the most that any of a color's red, green and blue may change. All of a color's limits hold, and a limit of 0 acts as a lock.
- A **spacing** names two surfaces, in either order, each as a list of layers like a pair's backgrounds. They may share colors. The brighter one never becomes the darker, and their contrast stays at least the ratio, or what they had if that's less. If they start out equally bright, the spacing asks nothing.
- A **kept side** names a pair whose text mustn't cross its background. It's a spacing of ratio 1 between the flattened text and the flattened background.

```rust
use stet_nudge::{repair_with_design, stet, Color, Design, Limit, Pair, Refusal, Spacing};
use stet_nudge::{RepairWithDesignFailure as Failure, DEFAULT_MAX_STEPS, WCAG_WEIGHTS};

fn main() -> Result<(), Box<dyn std::error::Error>> {
    let gray = |it, is_locked| Color { red: it, green: it, blue: it, alpha: 255, is_locked };
    let mut palette = [gray(0x77, false), gray(0x99, false), gray(0xbb, false), gray(0xff, true)];
    let (body, muted, hint, page) = (0, 1, 2, 3);
    let pairs = [body, muted, hint].map(|text| Pair { text, backgrounds: vec![page], min_ratio: 4.5 });
    let design = Design {
        limits: vec![Limit { color: hint, max_change: 69 }],
        kept_sides: vec![0], // the body's pair
        spacings: vec![
            Spacing { first: vec![body], second: vec![muted], min_ratio: 1.25 },
            Spacing { first: vec![hint], second: vec![muted], min_ratio: 1.25 },
        ],
    };

    // The texts become #575757, #666666 and #767676. `repair` would make them all #767676.
    match repair_with_design(&mut palette, &pairs, &design, &WCAG_WEIGHTS, DEFAULT_MAX_STEPS, 0.0) {
        Ok(changed) => println!("changed {changed:?}: {palette:x?}"),
        Err(stet::Error::Failed(Failure::Refusal(Refusal::Unsatisfied(unmet)))) => {
            println!("no repair: {unmet:?}")
        }
        Err(mistake) => return Err(mistake.into()),
    }
    Ok(())
}
```

The design never gives way, so a refusal still lists only pairs. A color that passes, or is in no pair, may move to make room. A malformed design fails with `Failure::DesignMistake`, and whatever `repair` would fail with arrives as `Failure::Refusal`.

## Leaving headroom
A repair stops as soon as a pair scrapes through, so a checker that blends tints a little differently may flag it again. The last argument of `repair_with_design` is a headroom from 0 to 1, and anything else fails with `Failure::BadHeadroom`. A failing pair is repaired to its ratio plus the headroom. A passing pair keeps that much too, or the contrast that it had if that's less. Spacings and kept sides get no headroom.

For example, #999999 text that needs 4.5 on a locked white page becomes #767676, which has 4.54. With a headroom of 0.3 it becomes #727272, which has 4.81.

A repair never falls short. If a pair could pass, but not with its own headroom or another pair's, the call is refused and the pair is listed as `NoHeadroom`. A smaller headroom may then do.

## What's proved
These rules hold for every call of either function, whatever its arguments.
- A call ends, and never panics.
- On success, every pair passes, and every limit, kept side and spacing holds, in the final eight-bit values. The result names just the colors that changed, each once and in order.
- On success, every pair also has its ratio plus the headroom, or else it passed as given and has lost no contrast.
- Locked colors never change.
- Any other color keeps its opacity, and its HSL hue to within 2 degrees. A gray stays gray. A color's channels all move by the same amount, unless it runs into black or white, where they keep their proportions. So #ff0000 can become #800000 or #ff8080, but never #817f7f.
- A color stays as it was unless a chain of pairs and spacings links it to a failing pair. Colors that are locked or have a limit of 0 link nothing. Nor do the clear or covered layers of a background or a surface, or a spacing that asks nothing.
- A palette that already passes comes back byte for byte, unless the arguments are malformed.
- A call that fails alters no color. Malformed arguments are always refused, and the refusal names the first mistake, and its position if it's in a list.
- Any other refusal lists at least one pair, each once and in order. Each fails in the given palette, and `contrast` is what it has there.
- The unlisted pairs can all be repaired together, headroom included.
- An `Impossible` pair can't pass along with the unlisted pairs, even with a headroom of 0.
- A `NoHeadroom` pair can pass along with them with a headroom of 0, but not with the one that you asked for. Only a call with a headroom above 0 gives that reason.

The last three rules count only the shifts that are allowed above, and that keep the whole design. The claims are at the top of each function in nudge.stet. They take the meaning of their words from rules.stet, which calls none of the library's code. Only the order of mistakes is defined elsewhere, in nudge.stet and design.stet.

The proofs assume that memory doesn't run out, and that Stet's standard library does what it says. They don't cover the crate's Rust wrapper. They don't say how soon a call ends, that a repair is found when there is one, or that it's nearby, so calling every failing pair `OutOfSteps` would satisfy them. The shades that are picked for nested panels are checked on every call, and dropped if they fail. Nothing else in these rules rests on a check at run time.

## What's only tested
- The formulas are compared with published WCAG ratios, and with separate versions of WCAG's and HSL's in Rust.
- A repair is found before the steps run out, on generated themes of up to 10,000 colors and on stacks of tints, with or without a design. Hopeless pairs are called `Impossible` on themes of up to 500 colors with one tint to a pair.
- A repair is the nearest there is for four colors with a few shades each, with or without a design or a headroom, and for some pairs of colors with all of their shades.
- A repair is at most twice as far as a known one on generated themes of up to 47 colors, with or without a design, and on nested panels with hues. On gray panels it's at most twice as far as the nearest.
- An empty design gives the same answers as `repair`, a limit of 0 the same as a lock, and a headroom the same repair as raising the ratios by hand. Sending a pair again changes no answer.
- Tests fix which of several conflicting pairs is listed, and that wholly clear text never changes.
- A search stops when its steps are used up. With half a million more pairs or spacings, those steps take at most three times as long. Stacks that a million steps repair take under 2 s with far larger limits.

To check all of this, run `stet prove --thorough` and then `stet test --thorough --scripts`.

## Limits
- **Limit the size of a theme yourself.** `max_steps` doesn't cover the setup, which takes about 2.7 KB for each unlocked color, used or not, and grows with the design.
- **A repair can be far.** It's usually the nearest for a few colors, but it can be much farther, above all when the steps run short. It still comes back as a plain success.
- **A theme that has a repair can be refused as `OutOfSteps`.** That's likelier when it's large, has a design or has nested panels. A headroom makes it likelier too, since telling `NoHeadroom` from `Impossible` takes a second search for each pair.
- **An `OutOfSteps` pair may be hopeless or blameless.** Text that's too faint to pass on three or more unlocked tints is often listed that way. It can use up the steps, and then pairs that could be repaired are listed too.
- **A larger `max_steps` can take longer.** It doesn't slow an easy repair, but a hard theme is searched for longer, and a large one goes on being brought nearer.
- **Each listed pair is judged without the others.** So a theme whose listed pairs are all `NoHeadroom` may still be refused with a headroom of 0.
- **A ratio that's missed only by float rounding still fails.** With the weights 0.299, 0.587 and 0.114, black on white has 20.999999999999996, so a ratio of 21 is `Impossible`.

## Times and rates
We measured these by hand on generated themes, at the default steps unless a row says otherwise. On a slower machine, some calls took nearly twice as long.

| Call | Time |
|-|-|
| Repairing 50 colors | 30 ms |
| Repairing 1,000 colors | 0.8 s |
| Repairing 10,000 colors | 1.2 s |
| The same with 2^56 steps, for a repair a quarter nearer | 17 s |
| Repairing 100,000 colors | 7 s |
| Refusing 100,000 colors, the slowest call that we timed | 9 s |
| Giving up on a small hostile theme | under 2 s |
| Giving up on one with a million pairs or spacings | under 4 s |
| The extra search for a pair on three or more spaced levels | 10 to 20 ms |

On themes of up to 47 colors, about 1 repair in 4,000 was more than twice as far as one that we knew of, and the worst was 15 times as far. We've seen the steps run short from about 2,000 colors in a call. About 20 hopeless pairs on tints also use them up.

With a design and a known repair, none of 30,000 themes of up to 47 colors was `OutOfSteps`, but 15 of 40 themes of 3,000 colors were. With a headroom, a refusal of 2,000 colors took twice as long, and one of 10,000 gave `OutOfSteps` for 91% of the 1,400 pairs that it listed, against 59% with none.

Nested panels are the hardest themes. Each stack below is a page, its tints and text on the top level, and each has a repair.

| Stacks | How many | `OutOfSteps` | Over twice as far as the nearest | The worst |
|-|-|-|-|-|
| Gray, 3 to 8 tints, every level spaced | 7,300 | 0 | 0 | the nearest |
| With hues, 3 to 6 tints, every level spaced | 2,000 | 5 | 1 | 2.1 times as far |
| Gray, 4 to 6 tints, about half of the levels spaced | 1,200 | 13 | 38 | 4.4 times as far |

Of 600 pages with two gray stacks each, 12 were `OutOfSteps`, though we don't know that those have a repair. The default steps were enough for 100 separate stacks in one call, but not for 300.
