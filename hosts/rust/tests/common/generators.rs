//! Makes themes and designs. The same seed always gives the same one.
use super::formulas::{contrast, keeps, largest_change, sides};
use super::theme::Theme;
use stet_nudge::{Color, Design, Limit, Pair, Spacing, WCAG_WEIGHTS};

pub struct Random(pub u64);

impl Random {
    pub fn below(&mut self, end: usize) -> usize {
        self.0 = self.0.wrapping_mul(6364136223846793005).wrapping_add(1442695040888963407);
        (self.0 >> 33) as usize % end
    }

    pub fn color(&mut self, low: usize, high: usize) -> Color {
        let [red, green, blue] = [(); 3].map(|_| (low + self.below(high - low + 1)) as u8);
        Color { red, green, blue, alpha: 255, is_locked: false }
    }
}

pub fn gray(value: u8, alpha: u8) -> Color {
    Color { red: value, green: value, blue: value, alpha, is_locked: false }
}

pub fn on(text: usize, background: usize, min_ratio: f64) -> Pair {
    Pair { text, backgrounds: vec![background], min_ratio }
}

/// Adds as much of `amount` to each channel as they all have room for.
pub fn shifted(color: &Color, amount: i32) -> Color {
    let old = [color.red, color.green, color.blue].map(i32::from);
    let amount = old.iter().fold(amount, |amount, &it| amount.clamp(-it, 255 - it));
    let [red, green, blue] = old.map(|it| (it + amount) as u8);
    Color { red, green, blue, ..*color }
}

/// A light theme. A tenth of its colors are surfaces, and a tenth are tints that lie on those. Each
/// of the rest is text, with three pairs. Some text is translucent, and some is also a button.
pub fn light_theme(random: &mut Random, size: usize, locked_percent: usize) -> Theme {
    let surfaces = size / 10;
    let mut palette: Vec<Color> = (0..surfaces).map(|_| random.color(215, 255)).collect();
    palette.extend((0..surfaces).map(|_| Color { alpha: 30, ..random.color(0, 255) }));

    let mut pairs = Vec::new();
    for text in 2 * surfaces..size {
        let alpha = if random.below(5) == 0 { 200 } else { 255 };
        palette.push(Color { alpha, ..random.color(0, 200) });
        for _ in 0..3 {
            let mut backgrounds = vec![random.below(surfaces)];
            if random.below(4) == 0 {
                backgrounds.insert(0, surfaces + random.below(surfaces));
            }
            pairs.push(Pair {
                text,
                backgrounds,
                min_ratio: [3.0, 4.5, 4.5, 7.0][random.below(4)],
            });
        }
        if alpha == 255 && random.below(10) == 0 {
            pairs.push(Pair {
                text: random.below(surfaces),
                backgrounds: vec![text],
                min_ratio: 4.5,
            });
        }
    }
    for color in &mut palette {
        color.is_locked = random.below(100) < locked_percent;
    }
    Theme::new(palette, pairs)
}

/// A light or a dark theme in which every pair passes. A sixth of its colors are surfaces, a sixth
/// are tints, and the rest are text. Some surfaces and text are the other way around, as on a
/// button.
fn readable_theme(random: &mut Random, size: usize) -> Theme {
    let surfaces = size / 6;
    let (paper, ink) = [((225, 255), (0, 110)), ((0, 30), (145, 255))][random.below(2)];
    let palette: Vec<Color> = (0..size)
        .map(|at| {
            let is_reversed = at > 0 && random.below(5) == 0;
            let (low, high) = if (at < surfaces) != is_reversed { paper } else { ink };
            let alpha = match at / surfaces {
                0 => 255,
                1 => 10 + random.below(90) as u8,
                _ => [153, 204, 255, 255, 255, 255][random.below(6)],
            };
            Color { alpha, ..random.color(low, high) }
        })
        .collect();

    let mut pairs = Vec::new();
    for _ in 0..4 * size {
        let mut backgrounds = vec![random.below(surfaces)];
        if random.below(5) == 0 {
            backgrounds.insert(0, random.below(size));
        }
        while random.below(3) == 0 {
            backgrounds.insert(0, surfaces + random.below(surfaces));
        }
        let min_ratio = [3.0, 4.5, 4.5, 7.0][random.below(4)];
        pairs.push(Pair { text: random.below(size), backgrounds, min_ratio });
    }
    pairs.retain(|pair| contrast(&palette, pair, &WCAG_WEIGHTS) >= pair.min_ratio);
    Theme::new(palette, pairs)
}

/// A readable theme of 8 to 47 colors with up to a quarter of them shifted at random, and its
/// palette from before that.
pub fn spoiled_theme(random: &mut Random) -> (Theme, Vec<Color>) {
    let size = 8 + random.below(40);
    let mut theme = readable_theme(random, size);
    let readable = theme.palette.clone();
    for _ in 0..=random.below(size / 4) {
        let at = random.below(size);
        theme.palette[at] = shifted(&readable[at], random.below(511) as i32 - 255);
    }
    (theme, readable)
}

/// Text on a stack of tints, and its palette from when it was readable. Each pair asks for nearly
/// the contrast that it had, and then every color is shifted at random.
pub fn spoiled_stack(random: &mut Random) -> (Theme, Vec<Color>) {
    let (texts, tints) = (1 + random.below(3), random.below(7));
    let (paper, ink) = [((225, 255), (0, 30)), ((0, 30), (225, 255))][random.below(2)];
    let readable: Vec<Color> = (0..=texts + tints)
        .map(|at| {
            let ((low, high), alpha) = match at {
                _ if at < texts => (ink, [110, 128, 153, 190, 255][random.below(5)]),
                _ if at < texts + tints => (paper, 10 + random.below(100) as u8),
                _ => (paper, 255),
            };
            Color { alpha, ..random.color(low, high) }
        })
        .collect();
    let pairs: Vec<Pair> = (0..texts)
        .map(|text| {
            let backgrounds = (texts..readable.len()).collect();
            let pair = Pair { text, backgrounds, min_ratio: 1.0 };
            Pair { min_ratio: 0.95 * contrast(&readable, &pair, &WCAG_WEIGHTS), ..pair }
        })
        .collect();

    let spoiled: Vec<Color> =
        readable.iter().map(|color| shifted(color, random.below(511) as i32 - 255)).collect();
    (Theme::new(spoiled, pairs), readable)
}

/// A design as an author might write it. It keeps half of the sides, keeps each tint apart from
/// what it's on, and keeps some backgrounds and some texts apart from each other.
pub fn design(random: &mut Random, pairs: &[Pair]) -> Design {
    let mut spacings = Vec::new();
    for pair in pairs {
        let (this, other) = (sides(pair), sides(&pairs[random.below(pairs.len())]));
        let min_ratio = [1.0, 1.05, 1.1, 1.25, 1.5, 21.0][random.below(6)];
        if let [_tint, below @ ..] = &pair.backgrounds[..] {
            spacings.push(Spacing {
                first: below.to_vec(),
                second: this.second.clone(),
                min_ratio,
            });
        }
        match random.below(6) {
            0 => spacings.push(Spacing { first: this.first, second: other.first, min_ratio }),
            1 => spacings.push(Spacing { first: this.second, second: other.second, min_ratio }),
            _ => {}
        }
    }
    spacings.retain(|spacing| !spacing.first.is_empty());
    let kept_sides = (0..pairs.len()).filter(|_| random.below(2) == 0).collect();
    Design { limits: Vec::new(), kept_sides, spacings }
}

/// A design that allows a known repair, with limits that only just allow it.
pub fn design_around(random: &mut Random, theme: &Theme, known: &[Color]) -> Design {
    let Theme { palette: given, pairs, weights, .. } = theme;
    let mut design = design(random, pairs);
    design.spacings.retain(|spacing| keeps(known, given, spacing, weights));
    design.kept_sides.retain(|&at| keeps(known, given, &sides(&pairs[at]), weights));
    for _ in 0..random.below(given.len() / 2) {
        let color = random.below(given.len());
        design
            .limits
            .push(Limit { color, max_change: largest_change(&known[color], &given[color]) });
    }
    design
}

/// A page, tints that are nested on it, and text on the top level. Each level has a spacing from
/// the one beneath it.
pub fn stack(palette: Vec<Color>, min_ratio: f64) -> Theme {
    let text = palette.len() - 1;
    let level = |top: usize| (0..=top).rev().collect();
    let spacings =
        (1..text).map(|top| Spacing { first: level(top), second: level(top - 1), min_ratio });
    let design = Design { spacings: spacings.collect(), ..Design::with_defaults() };
    let pair = Pair { text, backgrounds: level(text - 1), min_ratio: 4.5 };
    Theme { design, ..Theme::new(palette, vec![pair]) }
}

/// White tints and text on a dark page, or black ones on a light page.
pub fn gray_stack(random: &mut Random, tints: usize) -> Theme {
    let ink = [255, 255, 0][random.below(3)];
    let mut palette = vec![gray(random.below(50) as u8 ^ !ink, 255)];
    palette.extend(vec![gray(ink, 8 + random.below(18) as u8); tints]);
    palette.push(gray(ink, [128, 138, 153, 179, 222][random.below(5)]));
    stack(palette, [1.05, 1.1, 1.1, 1.15][random.below(4)])
}

/// Colors that meet at random, with none of a real theme's order.
pub fn tangle(random: &mut Random, size: usize, pair_count: usize, min_ratio: f64) -> Theme {
    let palette = (0..size).map(|_| random.color(0, 255)).collect();
    let pairs = (0..pair_count).map(|_| {
        let text = random.below(size);
        Pair { text, backgrounds: vec![(text + 1 + random.below(size - 1)) % size], min_ratio }
    });
    Theme::new(palette, pairs.collect())
}

/// Grays that all meet each other. If they can't all be this far apart, only trying them in every
/// order would show it.
pub fn hostile_theme(size: usize, min_ratio: f64) -> Theme {
    let pairs = (0..size).flat_map(|text| (0..text).map(move |other| on(text, other, min_ratio)));
    Theme::new(vec![gray(128, 255); size], pairs.collect())
}
