//! Contrast, hue and distance, written out again so that a slip in the library's own would show.
use stet_nudge::{Color, Pair, Spacing, Weights};

pub fn channels(color: &Color) -> [f64; 3] {
    [color.red, color.green, color.blue].map(f64::from)
}

pub fn paint(color: &Color, below: [f64; 3]) -> [f64; 3] {
    let alpha = f64::from(color.alpha) / 255.0;
    [0, 1, 2].map(|at| (channels(color)[at] * alpha + below[at] * (1.0 - alpha)).round())
}

pub fn luminance(pixel: [f64; 3], weights: &Weights) -> f64 {
    let [red, green, blue] = pixel.map(|value| match value / 255.0 {
        dim if dim <= 0.04045 => dim / 12.92,
        bright => ((bright + 0.055) / 1.055).powf(2.4),
    });
    weights.red * red + weights.green * green + weights.blue * blue
}

/// A pair's flattened text and its flattened background.
pub fn sides(pair: &Pair) -> Spacing {
    let first = [&[pair.text], &pair.backgrounds[..]].concat();
    Spacing { first, second: pair.backgrounds.clone(), min_ratio: 1.0 }
}

pub fn luminances(palette: &[Color], spacing: &Spacing, weights: &Weights) -> [f64; 2] {
    [&spacing.first, &spacing.second].map(|layers| {
        luminance(layers.iter().rfold([255.0; 3], |below, &at| paint(&palette[at], below)), weights)
    })
}

pub fn ratio([a, b]: [f64; 2]) -> f64 {
    (a.max(b) + 0.05) / (a.min(b) + 0.05)
}

pub fn contrast(palette: &[Color], pair: &Pair, weights: &Weights) -> f64 {
    ratio(luminances(palette, &sides(pair), weights))
}

pub fn keeps(palette: &[Color], given: &[Color], spacing: &Spacing, weights: &Weights) -> bool {
    let [now, was] = [palette, given].map(|colors| luminances(colors, spacing, weights));
    stays_apart(now, was, spacing.min_ratio)
}

pub fn stays_apart(now: [f64; 2], was: [f64; 2], min_ratio: f64) -> bool {
    let has_crossed = (now[0] - now[1]) * (was[0] - was[1]) < 0.0;
    was[0] == was[1] || (!has_crossed && ratio(now) >= min_ratio.min(ratio(was)))
}

pub fn largest_change(a: &Color, b: &Color) -> u8 {
    a.red.abs_diff(b.red).max(a.green.abs_diff(b.green)).max(a.blue.abs_diff(b.blue))
}

pub fn hue(color: &Color) -> Option<f64> {
    let [red, green, blue] = channels(color);
    let top = red.max(green).max(blue);
    let range = top - red.min(green).min(blue);
    let sixths = match top {
        _ if range == 0.0 => return None,
        _ if top == red => (green - blue) / range,
        _ if top == green => (blue - red) / range + 2.0,
        _ => (red - green) / range + 4.0,
    };
    Some(60.0 * sixths)
}

/// The same amount was added to each channel, unless the color has run into black or white.
pub fn is_shift(old: &Color, new: &Color) -> bool {
    let [red, green, blue] = [0, 1, 2].map(|at| channels(new)[at] - channels(old)[at]);
    (red == green && green == blue) || channels(new).iter().any(|&it| it == 0.0 || it == 255.0)
}

pub fn distance(a: &[Color], b: &[Color]) -> f64 {
    let squares = |(a, b)| [0, 1, 2].map(|at| (channels(a)[at] - channels(b)[at]).powi(2));
    a.iter().zip(b).flat_map(squares).sum()
}
