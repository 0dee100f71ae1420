# nudge

Adjusts a palette in place until every listed pair of text and background has enough contrast. It shifts only lightness, and never touches a locked color. If it finds no repair, it changes nothing and lists the pairs that it couldn't satisfy. It's a library for Rust, written in Stet.

## Using it
Build the crate, and add `stet_nudge = { path = "dist/rust" }` to your dependencies, with the path from your Cargo.toml.

    stet release nudge.stet --lib rust -o dist/rust

```rust
use stet_nudge::{repair, stet, Color, Pair, Refusal, DEFAULT_MAX_STEPS, WCAG_WEIGHTS};

fn main() -> Result<(), Box<dyn std::error::Error>> {
    let mut palette = [
        Color { red: 0x4d, green: 0xab, blue: 0xf7, alpha: 255, is_locked: false }, // a link
        Color { red: 0, green: 0, blue: 0, alpha: 13, is_locked: true },            // a faint panel
        Color { red: 255, green: 255, blue: 255, alpha: 255, is_locked: true },     // the page
    ];
    let pairs = [Pair { text: 0, backgrounds: vec![1, 2], min_ratio: 4.5 }];

    match repair(&mut palette, &pairs, &WCAG_WEIGHTS, DEFAULT_MAX_STEPS) {
        Ok(changed) => println!("changed {changed:?}, and the link is now {:?}", palette[0]),
        Err(stet::Error::Failed(Refusal::Unsatisfied(unmet))) => println!("no repair: {unmet:?}"),
        Err(mistake) => return Err(mistake.into()),
    }
    Ok(())
}
```

- **A pair** names its colors by their positions. Its backgrounds go from the nearest to the farthest, and one has to be opaque. Layers are blended in sRGB and rounded to eight bits each, and the contrast is WCAG 2's ratio, unrounded.
- **The weights** apply to linear red, green and blue. None may be negative, and they add up to 1, give or take 0.01.
- **A color that changes** keeps its opacity, and its HSL hue to within 2 degrees. A gray stays gray.
- **Nearby** means a small sum of squared changes to the channels. You get the nearest repair that the search finds, which for a few colors is usually the nearest that shifting allows.
- **A listed pair** is `Impossible` if no shifts pass it along with the pairs that aren't listed, or `OutOfSteps` if the search stopped before it knew. The pairs that aren't listed can all pass together.
- **`max_steps`** limits the search, since a hostile theme could keep it busy for years. In our runs the default stopped every search within about 7 s. A theme of 50 colors took 70 ms, one of 1,000 took 1.2 s, and one of 100,000 took 6 s.

hosts/rust is a small caller, which reviews a sample theme. Name some of its colors to lock them.

    cargo run --manifest-path hosts/rust/Cargo.toml
    cargo run --manifest-path hosts/rust/Cargo.toml -- link page

## What's proved
These hold for every call that returns.
- Locked colors never change. Any other color keeps its opacity and passes the hue test against the color that was given.
- A palette that already passes is accepted, and comes back byte for byte.
- A call that fails alters no color. Unless the arguments are malformed, it lists at least one pair, and each listed pair fails in the given palette.
- On success, the result names just the colors that changed.

**Checked on every call:** on success, every pair passes using the final eight-bit values. The check comes before anything is written, and if it failed the call would abort.

**Only tested:**
- The formulas for contrast and hue that those rules rest on, against published ratios and against separate versions in Rust.
- That a repair is found when there is one, that it's the nearest, and that what's said of a listed pair is true. These are compared with trying every palette, for four colors with a few shades each.
- That a call doesn't panic, and that `max_steps` bounds its time.
