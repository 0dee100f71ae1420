# nudge

Adjusts a palette in place until every listed pair of text and background has enough contrast. It shifts only lightness, and never touches a locked color. If it finds no repair, it changes nothing and lists the pairs that it couldn't satisfy. It's a library for Rust, written in Stet.

## Using it
Build the crate, and add `stet_nudge = { path = "dist/rust" }` to your dependencies, with the path from your Cargo.toml.

    stet release nudge.stet --lib rust -o dist/rust

```rust
use stet_nudge::{repair, stet, Color, Pair, Refusal, DEFAULT_MAX_STEPS, WCAG_WEIGHTS};

fn main() -> Result<(), Box<dyn std::error::Error>> {
    let mut palette = [
        Color { red: 0x4d, green: 0xab, blue: 0xf7, alpha: 255, is_locked: false }, // a link
        Color { red: 0, green: 0, blue: 0, alpha: 13, is_locked: true },            // a faint panel
        Color { red: 255, green: 255, blue: 255, alpha: 255, is_locked: true },     // the page
    ];
    let pairs = [Pair { text: 0, backgrounds: vec![1, 2], min_ratio: 4.5 }];

    match repair(&mut palette, &pairs, &WCAG_WEIGHTS, DEFAULT_MAX_STEPS) {
        Ok(changed) => println!("changed {changed:?}, and the link is now {:?}", palette[0]),
        Err(stet::Error::Failed(Refusal::Unsatisfied(unmet))) => println!("no repair: {unmet:?}"),
        Err(mistake) => return Err(mistake.into()),
    }
    Ok(())
}
```

- **A pair** names its colors by their positions. Its backgrounds go from the nearest to the farthest, and one has to be opaque. Layers are blended in sRGB and rounded to eight bits each, and the contrast is WCAG 2's ratio, unrounded.
- **The weights** apply to linear red, green and blue. None may be negative, and they add up to 1, give or take 0.01.
- **A color that changes** keeps its opacity, and its HSL hue to within 2 degrees. A gray stays gray.
- **Nearby** means a small sum of squared changes to the channels. You get the nearest repair that the search finds, which for a few colors is usually the nearest that shifting allows. It can be much farther: in our runs on themes of up to 47 colors, about 1 repair in 4,000 was more than twice as far as one that we knew of, and the worst was 15 times as far.
- **A listed pair** is `Impossible` if no shifts pass it along with the pairs that aren't listed, or `OutOfSteps` if the search stopped before it knew. The pairs that aren't listed can all pass together. An `OutOfSteps` pair may be hopeless, or may be blameless if others used up the steps.
- **`max_steps`** limits the search, since a hostile theme could keep it busy for years. In our runs the default stopped every search within about 17 s. Repairing a theme of 50 colors took 35 ms, one of 1,000 took 0.6 s, and one of 100,000 took 7 s. It doesn't limit the setup, which takes about 2.7 KB for each unlocked color, used or not, so limit the size of a theme yourself.

hosts/rust is a small caller, which reviews a sample theme. Name some of its colors to lock them.

    cargo run --manifest-path hosts/rust/Cargo.toml
    cargo run --manifest-path hosts/rust/Cargo.toml -- link page

## What's proved
These hold for every call of `repair`, whatever its arguments. The claims are at its top, in nudge.stet. They take contrast, hue and shift from rules.stet, which calls none of the library's code.
- A call ends, and never panics.
- On success, every pair passes using the final eight-bit values. The result names just the colors that changed, each once and in order.
- Locked colors never change.
- Any other color keeps its opacity, and its hue to within 2 degrees. Its channels all move by the same amount, unless it runs into black or white, where they keep their proportions. So #ff0000 can become #800000 or #ff8080, but never #817f7f.
- A color stays as it was unless a chain of pairs links it to a failing pair. Locked colors, and backgrounds that are clear or covered, link nothing.
- A palette that already passes is accepted and comes back byte for byte, unless the arguments are malformed.
- A call that fails alters no color. Malformed arguments are always refused, and the refusal names the first mistake and its pair.
- Any other refusal lists at least one pair, each once and in order. Each fails in the given palette, and `contrast` is what it has there.
- Some shifts pass all of the pairs that aren't listed. No shifts pass those along with a pair that's called `Impossible`.

**Where the proofs stop.** They assume that memory doesn't run out, and that Stet's standard library does what it says. They don't cover the crate's Rust wrapper. They don't say how soon a call ends, that a repair is found when there is one, or that it's nearby. Calling every failing pair `OutOfSteps` would satisfy them, and so would turning a light theme dark for no reason. No rule above rests on a check at run time.

**Only tested:**
- That the formulas are really WCAG's and HSL's, against published ratios and against separate versions in Rust.
- That a repair is found before the steps run out, on generated themes of up to 10,000 colors and on text over as many as six tints. That hopeless pairs are called `Impossible`, on themes of up to 500 colors with one tint to a pair.
- That a repair is nearby. It has to be the nearest for four colors with a few shades each, and for some pairs of colors with all of theirs. On 1,000 larger themes, it has to be at most twice as far as a known repair.
- Which of several conflicting pairs is listed, and that text which is wholly clear never changes.
- That a search stops when its steps are used up. How long they take is only measured by hand.
