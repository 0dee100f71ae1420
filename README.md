# nudge

Adjusts a palette in place until every listed pair of text and background has enough contrast. It shifts only lightness, and never touches a locked color. If it finds no repair, it changes nothing and lists the pairs that it couldn't satisfy. A second call also keeps a theme's design, and can leave some headroom. It's a library for Rust, written in Stet.

## Using it
Build the crate, and add `stet_nudge = { path = "dist/rust" }` to your dependencies, with the path from your Cargo.toml.

    stet release nudge.stet --lib rust -o dist/rust

```rust
use stet_nudge::{repair, stet, Color, Pair, Refusal, DEFAULT_MAX_STEPS, WCAG_WEIGHTS};

fn main() -> Result<(), Box<dyn std::error::Error>> {
    let mut palette = [
        Color { red: 0x4d, green: 0xab, blue: 0xf7, alpha: 255, is_locked: false }, // a link
        Color { red: 0, green: 0, blue: 0, alpha: 13, is_locked: true },            // a faint panel
        Color { red: 255, green: 255, blue: 255, alpha: 255, is_locked: true },     // the page
    ];
    let pairs = [Pair { text: 0, backgrounds: vec![1, 2], min_ratio: 4.5 }];

    match repair(&mut palette, &pairs, &WCAG_WEIGHTS, DEFAULT_MAX_STEPS) {
        Ok(changed) => println!("changed {changed:?}, and the link is now {:?}", palette[0]),
        Err(stet::Error::Failed(Refusal::Unsatisfied(unmet))) => println!("no repair: {unmet:?}"),
        Err(mistake) => return Err(mistake.into()),
    }
    Ok(())
}
```

- **A pair** names its colors by their positions. Its backgrounds go from the nearest to the farthest, and one has to be opaque. Layers are blended in sRGB and rounded to eight bits each, and the contrast is WCAG 2's ratio, unrounded. A ratio that's missed only by float rounding still fails: with the weights 0.299, 0.587 and 0.114, black on white has 20.999999999999996, so a ratio of 21 is `Impossible`.
- **The weights** apply to linear red, green and blue. None may be negative, and they add up to 1, give or take 0.01.
- **A color that changes** keeps its opacity, and its HSL hue to within 2 degrees. A gray stays gray.
- **Nearby** means a small sum of squared changes to the channels. You get the nearest repair that the search finds, which for a few colors is usually the nearest that shifting allows. It can be much farther: in our runs on themes of up to 47 colors, about 1 repair in 4,000 was more than twice as far as one that we knew of, and the worst was 15 times as far. A repair may also be far when the steps run short, and it still comes back as a plain success. At the default steps, we've seen that from about 2,000 colors in a call.
- **A listed pair** is `Impossible` if no shifts pass it along with the pairs that aren't listed, or `OutOfSteps` if the search stopped before it knew. The pairs that aren't listed can all pass together. An `OutOfSteps` pair may be hopeless, as text that's too faint to pass on three or more unlocked tints often is. About 20 such pairs use up the default steps, and then blameless pairs are listed too. Sending a pair again takes no steps and changes no answer, and each copy is listed at its own position.
- **`max_steps`** limits the search, since a hostile theme could keep it busy for years. In our runs the default stopped a small hostile theme in under 2 s, and one with a million pairs or spacings in under 4 s. The slowest, a refusal of 100,000 colors, took 9 s. Repairing a theme of 50 colors took 30 ms, one of 1,000 took 0.8 s, and one of 100,000 took 7 s. It doesn't limit the setup, which takes about 2.7 KB for each unlocked color, used or not, so limit the size of a theme yourself.
- **A larger `max_steps`** doesn't slow an easy repair. It only goes on themes that need it: a hard one is searched for longer, and a large one is brought nearer. A theme of 10,000 colors took 1.2 s at the default, and 17 s with 2^56 for a repair a quarter nearer.

## Keeping a design
`repair` may shift a color any distance, merge a panel into its page, or turn dark text light. `repair_with_design` also takes three lists that say what to keep. Any of them may be empty. With a headroom of 0, its last argument, an empty design gives the same answers as `repair`.

```rust
use stet_nudge::{repair_with_design, stet, Color, Design, Limit, Pair, Refusal, Spacing};
use stet_nudge::{RepairWithDesignFailure as Failure, DEFAULT_MAX_STEPS, WCAG_WEIGHTS};

fn main() -> Result<(), Box<dyn std::error::Error>> {
    let gray = |it, is_locked| Color { red: it, green: it, blue: it, alpha: 255, is_locked };
    let mut palette = [gray(0x77, false), gray(0x99, false), gray(0xbb, false), gray(0xff, true)];
    let (body, muted, hint, page) = (0, 1, 2, 3);
    let pairs = [body, muted, hint].map(|text| Pair { text, backgrounds: vec![page], min_ratio: 4.5 });
    let design = Design {
        limits: vec![Limit { color: hint, max_change: 69 }],
        kept_sides: vec![0], // the body's pair
        spacings: vec![
            Spacing { first: vec![body], second: vec![muted], min_ratio: 1.25 },
            Spacing { first: vec![hint], second: vec![muted], min_ratio: 1.25 },
        ],
    };

    // The texts become #575757, #666666 and #767676. `repair` would make them all #767676.
    match repair_with_design(&mut palette, &pairs, &design, &WCAG_WEIGHTS, DEFAULT_MAX_STEPS, 0.0) {
        Ok(changed) => println!("changed {changed:?}: {palette:x?}"),
        Err(stet::Error::Failed(Failure::Refusal(Refusal::Unsatisfied(unmet)))) => {
            println!("no repair: {unmet:?}")
        }
        Err(mistake) => return Err(mistake.into()),
    }
    Ok(())
}
```

- **A limit** is the most that any of a color's own red, green and blue may change. A limit of 0 acts as a lock, and if a color has several, all hold.
- **A spacing** names two surfaces, in either order. Each is a list of layers, like a pair's backgrounds, and they may share colors. The one that's brighter as given never becomes the darker, and their contrast stays at least the ratio, or what they had if that's less. If they're equally bright as given, it asks nothing.
- **A kept side** names a pair whose text mustn't cross its background. It's a spacing of ratio 1 between the flattened text and the flattened background.
- **The design never gives way.** A color that passes, or is in no pair, may move to make room. A refusal still lists only pairs, and both nearby and `Impossible` are among the palettes that keep the design.
- **A malformed design** fails with `Failure::DesignMistake`, which names the first mistake, its list and its position there, as in `UnknownPair { kept_side: 0 }`. Whatever `repair` would fail with arrives as `Failure::Refusal`.
- **`max_steps`** covers this search too, but not the setup, which grows with the size of the design. In our runs, on up to 100,000 colors or a million spacings, the default stopped a search about as soon as it stops `repair`. On generated themes with a design and a known repair, none of 30,000 of up to 47 colors was `OutOfSteps`, but 15 of 40 of 3,000 colors were.

### Nested panels
Spacings between nested tints make a search much harder, so a pair on three or more spaced levels also gets a search of its own. It takes 10 to 20 ms, and it doesn't settle every theme either. These are our runs at the default steps, on generated stacks that have a repair. Each is a page, its tints and text on the top level.

| Stacks | How many | `OutOfSteps` | Over twice as far as the nearest | The worst |
|-|-|-|-|-|
| Gray, 3 to 8 tints, every level spaced | 7,300 | 0 | 0 | the nearest |
| With hues, 3 to 6 tints, every level spaced | 2,000 | 5 | 1 | 2.1 times as far |
| Gray, 4 to 6 tints, about half of the levels spaced | 1,200 | 13 | 38 | 4.4 times as far |

Of 600 pages with two gray stacks each, 12 were `OutOfSteps`, though we don't know that those have a repair. The default steps were enough for 100 separate stacks in one call, but not for 300.

## Leaving headroom
A repair stops as soon as a pair scrapes through, so a checker that blends tints a little differently may flag it again. The last argument of `repair_with_design` is a headroom from 0 to 1, and a pair that fails as given is repaired to its ratio plus that.

```rust
use stet_nudge::{repair_with_design, Color, Design, Pair, DEFAULT_MAX_STEPS, WCAG_WEIGHTS};

fn main() -> Result<(), Box<dyn std::error::Error>> {
    let gray = |it, is_locked| Color { red: it, green: it, blue: it, alpha: 255, is_locked };
    let mut palette = [gray(0x99, false), gray(0xff, true)];
    let pairs = [Pair { text: 0, backgrounds: vec![1], min_ratio: 4.5 }];
    let (design, headroom) = (Design::with_defaults(), 0.3);

    // The text becomes #727272, which has 4.81. With a headroom of 0 it's #767676, which has 4.54.
    repair_with_design(&mut palette, &pairs, &design, &WCAG_WEIGHTS, DEFAULT_MAX_STEPS, headroom)?;
    println!("the text is now {:x?}", palette[0]);
    Ok(())
}
```

- **A pair that passes as given** keeps its ratio plus the headroom, or the contrast that it had if that's less. It's never listed, and a theme that scrapes through already is left as it is. Spacings and kept sides get no headroom.
- **Nearby** is among the palettes that give every pair that much.
- **A repair never falls short.** If a pair could pass along with those that aren't listed, but not with the headroom, its own or theirs, the call is refused and the pair is listed as `NoHeadroom`. A smaller headroom may then do. `Impossible` still means that it couldn't pass even with none. `repair` shares the type `Reason`, but never gives `NoHeadroom`.
- **A bad headroom,** which is below 0, above 1 or not a number, fails with `Failure::BadHeadroom`, even if every pair passes. Any other mistake comes first.
- **`max_steps`** covers all of this. Telling `NoHeadroom` from `Impossible` takes a second search for each such pair, so a large theme is `OutOfSteps` sooner. In our runs, a refusal of 2,000 colors took twice as long. One of 10,000 listed 91% of its 1,400 pairs as `OutOfSteps`, against 59% with no headroom. The slowest call, on 100,000 colors, took 9 s.

## The small caller
hosts/rust reviews a sample theme. Name some of its colors to lock them, and add `--design` to keep its design.

    cargo run --manifest-path hosts/rust/Cargo.toml
    cargo run --manifest-path hosts/rust/Cargo.toml -- link page
    cargo run --manifest-path hosts/rust/Cargo.toml -- --design

## What's proved
These hold for every call of `repair` and `repair_with_design`, whatever its arguments. The claims are at the top of each, in nudge.stet. They take contrast, hue, shift, headroom and what it means to keep a design from rules.stet, which calls none of the library's code.
- A call ends, and never panics.
- On success, every pair passes, and every limit, kept side and spacing holds, using the final eight-bit values. The result names just the colors that changed, each once and in order.
- On success, a pair that failed as given also has its ratio plus the headroom, in those values. One that passed as given has that too, or else at least the contrast that it had.
- Locked colors never change.
- Any other color keeps its opacity, and its hue to within 2 degrees. Its channels all move by the same amount, unless it runs into black or white, where they keep their proportions. So #ff0000 can become #800000 or #ff8080, but never #817f7f.
- A color stays as it was unless a chain of pairs and spacings links it to a failing pair. Colors that are locked or have a limit of 0 link nothing. Nor do the clear or covered layers of a background or a surface, or a spacing whose surfaces are equally bright as given.
- A palette that already passes is accepted and comes back byte for byte, unless the arguments are malformed.
- A call that fails alters no color. Malformed arguments are always refused, and the refusal names the first mistake, and its position if it's in a list.
- Any other refusal lists at least one pair, each once and in order. Each fails in the given palette, and `contrast` is what it has there.
- The pairs that aren't listed can all be repaired together, headroom included.
- An `Impossible` pair can't pass along with the unlisted pairs, even with a headroom of 0.
- A `NoHeadroom` pair can be repaired along with the unlisted pairs with a headroom of 0, but not with the one that you asked for. Only a call with a headroom above 0 gives that reason.

The last three rules count only the shifts that are allowed above, and that keep the whole design. Each listed pair is judged without the other listed pairs. So a theme whose listed pairs are all `NoHeadroom` may still be refused with a headroom of 0.

**Where the proofs stop.** They assume that memory doesn't run out, and that Stet's standard library does what it says. They don't cover the crate's Rust wrapper. They don't say how soon a call ends, whatever `max_steps` is. Nor do they say that a repair is found when there is one, or that it's nearby. Calling every failing pair `OutOfSteps` would satisfy them, and so would turning a light theme dark for no reason. The shades that are picked for nested panels are checked against their pairs and spacings on every call, and dropped if they fail. No other part of these rules rests on a check at run time.

**Only tested:**
- That the formulas are really WCAG's and HSL's, against published ratios and against separate versions in Rust.
- That a repair is found before the steps run out, on generated themes of up to 10,000 colors and on text over as many as six tints. That hopeless pairs are called `Impossible`, on themes of up to 500 colors with one tint to a pair.
- That a repair is nearby. It has to be the nearest for four colors with a few shades each, and for some pairs of colors with all of theirs. On 1,000 larger themes, it has to be at most twice as far as a known repair.
- The same within a design: the nearest repair for four colors with a few shades each, one at most twice as far as a known repair on 1,000 themes of up to 47 colors, and some repair on 600 stacks of tints.
- For nested panels: a repair at most twice as far as the nearest, on about 300 gray stacks of up to seven tints, and at most twice as far as a known one on 200 with hues and several texts.
- That an empty design gives the same answers as `repair`, and a limit of 0 the same as a lock.
- With a headroom: the nearest repair for four colors with a few shades each, and on 200 larger themes, the same repair as raising the ratios by hand. That a headroom of 0 gives the answers that the call gave before it had one, on the worked examples of designs.
- That sending a pair again changes no answer, on small themes at several limits on steps.
- Which of several conflicting pairs is listed, and that text which is wholly clear never changes.
- That a search stops when its steps are used up, and that with half a million more pairs or spacings they take at most three times as long. That stacks which a million steps repair take under 2 s with 4 billion or 2^56. The other times and rates here are only measured by hand.
