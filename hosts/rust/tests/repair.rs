//! Calls the built library, and judges its answers with formulas that are written out again here.
use std::time::Instant;
use stet_nudge::{repair, stet, Color, Pair, Reason, Refusal, Unmet, Weights};
use stet_nudge::{repair_with_design, BadHeadroom, Design, DesignMistake, Limit, Spacing};
use stet_nudge::{RepairWithDesignFailure as Failure, DEFAULT_MAX_STEPS, WCAG_WEIGHTS};

fn channels(color: &Color) -> [f64; 3] {
    [color.red, color.green, color.blue].map(f64::from)
}

fn paint(color: &Color, below: [f64; 3]) -> [f64; 3] {
    let alpha = f64::from(color.alpha) / 255.0;
    [0, 1, 2].map(|at| (channels(color)[at] * alpha + below[at] * (1.0 - alpha)).round())
}

fn luminance(pixel: [f64; 3], weights: &Weights) -> f64 {
    let [red, green, blue] = pixel.map(|value| match value / 255.0 {
        dim if dim <= 0.04045 => dim / 12.92,
        bright => ((bright + 0.055) / 1.055).powf(2.4),
    });
    weights.red * red + weights.green * green + weights.blue * blue
}

/// A pair's flattened text and its flattened background.
fn sides(pair: &Pair) -> Spacing {
    let first = [&[pair.text], &pair.backgrounds[..]].concat();
    Spacing { first, second: pair.backgrounds.clone(), min_ratio: 1.0 }
}

fn luminances(palette: &[Color], spacing: &Spacing, weights: &Weights) -> [f64; 2] {
    [&spacing.first, &spacing.second].map(|layers| {
        luminance(layers.iter().rfold([255.0; 3], |below, &at| paint(&palette[at], below)), weights)
    })
}

fn ratio([a, b]: [f64; 2]) -> f64 {
    (a.max(b) + 0.05) / (a.min(b) + 0.05)
}

fn contrast(palette: &[Color], pair: &Pair, weights: &Weights) -> f64 {
    ratio(luminances(palette, &sides(pair), weights))
}

fn keeps(palette: &[Color], given: &[Color], spacing: &Spacing, weights: &Weights) -> bool {
    let [now, was] = [palette, given].map(|colors| luminances(colors, spacing, weights));
    stays_apart(now, was, spacing.min_ratio)
}

fn stays_apart(now: [f64; 2], was: [f64; 2], min_ratio: f64) -> bool {
    let has_crossed = (now[0] - now[1]) * (was[0] - was[1]) < 0.0;
    was[0] == was[1] || (!has_crossed && ratio(now) >= min_ratio.min(ratio(was)))
}

fn largest_change(a: &Color, b: &Color) -> u8 {
    a.red.abs_diff(b.red).max(a.green.abs_diff(b.green)).max(a.blue.abs_diff(b.blue))
}

fn hue(color: &Color) -> Option<f64> {
    let [red, green, blue] = channels(color);
    let top = red.max(green).max(blue);
    let range = top - red.min(green).min(blue);
    let sixths = match top {
        _ if range == 0.0 => return None,
        _ if top == red => (green - blue) / range,
        _ if top == green => (blue - red) / range + 2.0,
        _ => (red - green) / range + 4.0,
    };
    Some(60.0 * sixths)
}

/// The same amount was added to each channel, unless the color has run into black or white.
fn is_shift(old: &Color, new: &Color) -> bool {
    let [red, green, blue] = [0, 1, 2].map(|at| channels(new)[at] - channels(old)[at]);
    (red == green && green == blue) || channels(new).iter().any(|&it| it == 0.0 || it == 255.0)
}

fn distance(a: &[Color], b: &[Color]) -> f64 {
    let squares = |(a, b)| [0, 1, 2].map(|at| (channels(a)[at] - channels(b)[at]).powi(2));
    a.iter().zip(b).flat_map(squares).sum()
}

/// Adds as much of `amount` to each channel as they all have room for.
fn shifted(color: &Color, amount: i32) -> Color {
    let old = [color.red, color.green, color.blue].map(i32::from);
    let amount = old.iter().fold(amount, |amount, &it| amount.clamp(-it, 255 - it));
    let [red, green, blue] = old.map(|it| (it + amount) as u8);
    Color { red, green, blue, ..*color }
}

/// Repairs a copy of the palette, checks every promise, and returns the pairs that were listed.
fn checked_repair(given: &[Color], pairs: &[Pair], weights: &Weights) -> Vec<Unmet> {
    let mut palette = given.to_vec();
    let answer = answer(&mut palette, pairs, weights);
    check(answer, &palette, given, pairs, weights)
}

/// The same within a design. It also returns the palette that's left.
fn checked_within(design: &Design, given: &[Color], pairs: &[Pair]) -> (Vec<Color>, Vec<Unmet>) {
    checked_with_headroom(0.0, design, given, pairs)
}

fn checked_with_headroom(
    headroom: f64,
    design: &Design,
    given: &[Color],
    pairs: &[Pair],
) -> (Vec<Color>, Vec<Unmet>) {
    let mut palette = given.to_vec();
    let answer = answer_with_headroom(headroom, design, &mut palette, pairs);
    let unmet = check(answer, &palette, given, &raised(headroom, given, pairs), &WCAG_WEIGHTS);
    let is_kept = |spacing: &Spacing| keeps(&palette, given, spacing, &WCAG_WEIGHTS);
    assert!(design.spacings.iter().all(is_kept));
    assert!(design.kept_sides.iter().all(|&at| is_kept(&sides(&pairs[at]))));
    for limit in &design.limits {
        assert!(largest_change(&palette[limit.color], &given[limit.color]) <= limit.max_change);
    }
    (palette, unmet)
}

/// Adds the headroom to each pair. One that passes as given needs no more than it had.
fn raised(headroom: f64, given: &[Color], pairs: &[Pair]) -> Vec<Pair> {
    let mut pairs = pairs.to_vec();
    for pair in &mut pairs {
        let (had, roomy) = (contrast(given, pair, &WCAG_WEIGHTS), pair.min_ratio + headroom);
        pair.min_ratio = if had >= pair.min_ratio { roomy.min(had) } else { roomy };
    }
    pairs
}

type Answer = Result<Vec<usize>, Refusal>;

fn answer(palette: &mut [Color], pairs: &[Pair], weights: &Weights) -> Answer {
    repair(palette, pairs, weights, DEFAULT_MAX_STEPS).map_err(|error| match error {
        stet::Error::Failed(refusal) => refusal,
        other => panic!("{other}"),
    })
}

fn answer_within(design: &Design, palette: &mut [Color], pairs: &[Pair]) -> Answer {
    answer_with_headroom(0.0, design, palette, pairs)
}

fn answer_with_headroom(
    headroom: f64,
    design: &Design,
    palette: &mut [Color],
    pairs: &[Pair],
) -> Answer {
    let result =
        repair_with_design(palette, pairs, design, &WCAG_WEIGHTS, DEFAULT_MAX_STEPS, headroom);
    result.map_err(|error| match error {
        stet::Error::Failed(Failure::Refusal(refusal)) => refusal,
        other => panic!("{other}"),
    })
}

fn check(
    answer: Answer,
    palette: &[Color],
    given: &[Color],
    pairs: &[Pair],
    weights: &Weights,
) -> Vec<Unmet> {
    let passes =
        |palette: &[Color], pair: &Pair| contrast(palette, pair, weights) >= pair.min_ratio;
    match answer {
        Ok(changed) => {
            assert!(pairs.iter().all(|pair| passes(palette, pair)));
            assert_eq!(changed.is_empty(), pairs.iter().all(|pair| passes(given, pair)));
            assert!(changed
                .into_iter()
                .eq((0..given.len()).filter(|&at| palette[at] != given[at])));
            for (old, new) in given.iter().zip(palette) {
                assert!(!old.is_locked || old == new);
                assert_eq!((old.alpha, old.is_locked), (new.alpha, new.is_locked));
                assert!(is_shift(old, new));
                match (hue(old), hue(new)) {
                    (Some(a), Some(b)) => {
                        assert!(((a - b + 540.0) % 360.0 - 180.0).abs() < 2.000001)
                    }
                    (a, b) => assert_eq!(a, b),
                }
            }
            Vec::new()
        }
        Err(Refusal::Unsatisfied(unmet)) => {
            assert_eq!(palette, given);
            assert!(
                !unmet.is_empty() && unmet.iter().all(|each| !passes(given, &pairs[each.pair]))
            );
            assert!(unmet.windows(2).all(|two| two[0].pair < two[1].pair));
            for each in &unmet {
                assert!((each.contrast - contrast(given, &pairs[each.pair], weights)).abs() < 1e-9);
            }
            unmet
        }
        Err(other) => panic!("{other}"),
    }
}

fn without(pairs: &[Pair], unmet: &[Unmet]) -> Vec<Pair> {
    let kept = (0..pairs.len()).filter(|&at| unmet.iter().all(|each| each.pair != at));
    kept.map(|at| pairs[at].clone()).collect()
}

struct Random(u64);

impl Random {
    fn below(&mut self, end: usize) -> usize {
        self.0 = self.0.wrapping_mul(6364136223846793005).wrapping_add(1442695040888963407);
        (self.0 >> 33) as usize % end
    }

    fn color(&mut self, low: usize, high: usize) -> Color {
        let [red, green, blue] = [(); 3].map(|_| (low + self.below(high - low + 1)) as u8);
        Color { red, green, blue, alpha: 255, is_locked: false }
    }
}

/// A light theme. A tenth of its colors are surfaces, and a tenth are tints that lie on those. Each
/// of the rest is text, with three pairs. Some text is translucent, and some is also a button.
fn theme(random: &mut Random, size: usize, locked_percent: usize) -> (Vec<Color>, Vec<Pair>) {
    let surfaces = size / 10;
    let mut palette: Vec<Color> = (0..surfaces).map(|_| random.color(215, 255)).collect();
    palette.extend((0..surfaces).map(|_| Color { alpha: 30, ..random.color(0, 255) }));

    let mut pairs = Vec::new();
    for text in 2 * surfaces..size {
        let alpha = if random.below(5) == 0 { 200 } else { 255 };
        palette.push(Color { alpha, ..random.color(0, 200) });
        for _ in 0..3 {
            let mut backgrounds = vec![random.below(surfaces)];
            if random.below(4) == 0 {
                backgrounds.insert(0, surfaces + random.below(surfaces));
            }
            pairs.push(Pair {
                text,
                backgrounds,
                min_ratio: [3.0, 4.5, 4.5, 7.0][random.below(4)],
            });
        }
        if alpha == 255 && random.below(10) == 0 {
            pairs.push(Pair {
                text: random.below(surfaces),
                backgrounds: vec![text],
                min_ratio: 4.5,
            });
        }
    }
    for color in &mut palette {
        color.is_locked = random.below(100) < locked_percent;
    }
    (palette, pairs)
}

/// A light or a dark theme in which every pair passes. A sixth of its colors are surfaces, a sixth
/// are tints, and the rest are text. Some surfaces and text are the other way around, as on a button.
fn readable_theme(random: &mut Random, size: usize) -> (Vec<Color>, Vec<Pair>) {
    let surfaces = size / 6;
    let (paper, ink) = [((225, 255), (0, 110)), ((0, 30), (145, 255))][random.below(2)];
    let palette: Vec<Color> = (0..size)
        .map(|at| {
            let is_reversed = at > 0 && random.below(5) == 0;
            let (low, high) = if (at < surfaces) != is_reversed { paper } else { ink };
            let alpha = match at / surfaces {
                0 => 255,
                1 => 10 + random.below(90) as u8,
                _ => [153, 204, 255, 255, 255, 255][random.below(6)],
            };
            Color { alpha, ..random.color(low, high) }
        })
        .collect();

    let mut pairs = Vec::new();
    for _ in 0..4 * size {
        let mut backgrounds = vec![random.below(surfaces)];
        if random.below(5) == 0 {
            backgrounds.insert(0, random.below(size));
        }
        while random.below(3) == 0 {
            backgrounds.insert(0, surfaces + random.below(surfaces));
        }
        let min_ratio = [3.0, 4.5, 4.5, 7.0][random.below(4)];
        pairs.push(Pair { text: random.below(size), backgrounds, min_ratio });
    }
    pairs.retain(|pair| contrast(&palette, pair, &WCAG_WEIGHTS) >= pair.min_ratio);
    (palette, pairs)
}

/// Shifts up to a quarter of the colors at random.
fn spoil(random: &mut Random, readable: &[Color]) -> Vec<Color> {
    let mut spoiled = readable.to_vec();
    for _ in 0..=random.below(readable.len() / 4) {
        let at = random.below(readable.len());
        spoiled[at] = shifted(&readable[at], random.below(511) as i32 - 255);
    }
    spoiled
}

/// Text on a stack of tints, as it was when readable and as it is now, and its pairs. Each pair
/// asks for nearly the contrast that it had, and then every color is shifted at random.
fn spoiled_stack(random: &mut Random) -> (Vec<Color>, Vec<Color>, Vec<Pair>) {
    let (texts, tints) = (1 + random.below(3), random.below(7));
    let (paper, ink) = [((225, 255), (0, 30)), ((0, 30), (225, 255))][random.below(2)];
    let readable: Vec<Color> = (0..=texts + tints)
        .map(|at| {
            let ((low, high), alpha) = match at {
                _ if at < texts => (ink, [110, 128, 153, 190, 255][random.below(5)]),
                _ if at < texts + tints => (paper, 10 + random.below(100) as u8),
                _ => (paper, 255),
            };
            Color { alpha, ..random.color(low, high) }
        })
        .collect();
    let pairs: Vec<Pair> = (0..texts)
        .map(|text| {
            let backgrounds = (texts..readable.len()).collect();
            let pair = Pair { text, backgrounds, min_ratio: 1.0 };
            Pair { min_ratio: 0.95 * contrast(&readable, &pair, &WCAG_WEIGHTS), ..pair }
        })
        .collect();

    let spoiled: Vec<Color> =
        readable.iter().map(|color| shifted(color, random.below(511) as i32 - 255)).collect();
    (readable, spoiled, pairs)
}

/// A design as an author might write it. It keeps half of the sides, keeps each tint apart from
/// what it's on, and keeps some backgrounds and some texts apart from each other.
fn design(random: &mut Random, pairs: &[Pair]) -> Design {
    let mut spacings = Vec::new();
    for pair in pairs {
        let (this, other) = (sides(pair), sides(&pairs[random.below(pairs.len())]));
        let min_ratio = [1.0, 1.05, 1.1, 1.25, 1.5, 21.0][random.below(6)];
        if let [_tint, below @ ..] = &pair.backgrounds[..] {
            spacings.push(Spacing {
                first: below.to_vec(),
                second: this.second.clone(),
                min_ratio,
            });
        }
        match random.below(6) {
            0 => spacings.push(Spacing { first: this.first, second: other.first, min_ratio }),
            1 => spacings.push(Spacing { first: this.second, second: other.second, min_ratio }),
            _ => {}
        }
    }
    spacings.retain(|spacing| !spacing.first.is_empty());
    let kept_sides = (0..pairs.len()).filter(|_| random.below(2) == 0).collect();
    Design { limits: Vec::new(), kept_sides, spacings }
}

/// A design that allows a known repair, with limits that only just allow it.
fn design_around(random: &mut Random, known: &[Color], given: &[Color], pairs: &[Pair]) -> Design {
    let mut design = design(random, pairs);
    design.spacings.retain(|spacing| keeps(known, given, spacing, &WCAG_WEIGHTS));
    design.kept_sides.retain(|&at| keeps(known, given, &sides(&pairs[at]), &WCAG_WEIGHTS));
    for _ in 0..random.below(given.len() / 2) {
        let color = random.below(given.len());
        design
            .limits
            .push(Limit { color, max_change: largest_change(&known[color], &given[color]) });
    }
    design
}

/// A page, tints that are nested on it, and text on the top level. Each level has a spacing from
/// the one beneath it.
fn stack(palette: Vec<Color>, min_ratio: f64) -> (Vec<Color>, Vec<Pair>, Design) {
    let text = palette.len() - 1;
    let level = |top: usize| (0..=top).rev().collect();
    let spacings =
        (1..text).map(|top| Spacing { first: level(top), second: level(top - 1), min_ratio });
    let design = Design { spacings: spacings.collect(), ..Design::with_defaults() };
    (palette, vec![Pair { text, backgrounds: level(text - 1), min_ratio: 4.5 }], design)
}

fn gray(value: u8, alpha: u8) -> Color {
    Color { red: value, green: value, blue: value, alpha, is_locked: false }
}

/// White tints and text on a dark page, or black ones on a light page.
fn gray_stack(random: &mut Random, tints: usize) -> (Vec<Color>, Vec<Pair>, Design) {
    let ink = [255, 255, 0][random.below(3)];
    let mut palette = vec![gray(random.below(50) as u8 ^ !ink, 255)];
    palette.extend(vec![gray(ink, 8 + random.below(18) as u8); tints]);
    palette.push(gray(ink, [128, 138, 153, 179, 222][random.below(5)]));
    stack(palette, [1.05, 1.1, 1.1, 1.15][random.below(4)])
}

/// How far away the nearest repair of a gray stack is, or infinity if it has none. From the page
/// up, it tries every gray for a layer on every gray that the level beneath could show.
fn least_distance(given: &[Color], pair: &Pair, design: &Design) -> f64 {
    let light: Vec<f64> = (0..256).map(|it| luminance([f64::from(it); 3], &WCAG_WEIGHTS)).collect();
    let mut least = [f64::INFINITY; 256];
    least[0] = 0.0;
    for (at, color) in given.iter().enumerate() {
        let spacing = design.spacings.iter().find(|each| each.first[0] == at);
        let spacing = spacing.map(|it| (luminances(given, it, &WCAG_WEIGHTS), it.min_ratio));
        let allows = |now| {
            spacing.is_none_or(|(was, min_ratio)| stays_apart(now, was, min_ratio))
                && (at != pair.text || ratio(now) >= pair.min_ratio)
        };
        let mut next = [f64::INFINITY; 256];
        for below in (0..256).filter(|&it| least[it].is_finite()) {
            for shade in (0..=255).map(|it| gray(it, color.alpha)) {
                let shown = paint(&shade, [below as f64; 3])[0] as usize;
                if allows([light[shown], light[below]]) {
                    next[shown] = next[shown].min(least[below] + distance(&[shade], &[*color]));
                }
            }
        }
        least = next;
    }
    least.into_iter().fold(f64::INFINITY, f64::min)
}

/// Colors that meet at random, with none of a real theme's order.
fn tangle(
    random: &mut Random,
    size: usize,
    pair_count: usize,
    min_ratio: f64,
) -> (Vec<Color>, Vec<Pair>) {
    let palette = (0..size).map(|_| random.color(0, 255)).collect();
    let pairs = (0..pair_count).map(|_| {
        let text = random.below(size);
        Pair { text, backgrounds: vec![(text + 1 + random.below(size - 1)) % size], min_ratio }
    });
    (palette, pairs.collect())
}

#[test]
fn themes_without_locks_are_all_repaired() {
    let video = Weights { red: 0.299, green: 0.587, blue: 0.114 };
    for seed in 0..60 {
        let (palette, pairs) = theme(&mut Random(seed), 10 + seed as usize, 0);
        let weights = if seed % 2 == 0 { &WCAG_WEIGHTS } else { &video };
        assert_eq!(checked_repair(&palette, &pairs, weights), [], "seed {seed}");
    }
}

#[test]
fn dropping_the_listed_pairs_leaves_a_theme_that_can_be_repaired() {
    let mut listed = 0;
    for seed in 0..60 {
        let (palette, pairs) = theme(&mut Random(seed), 10 + seed as usize, 20);
        let unmet = checked_repair(&palette, &pairs, &WCAG_WEIGHTS);
        assert!(unmet.iter().all(|each| each.reason == Reason::Impossible), "seed {seed}");
        assert_eq!(
            checked_repair(&palette, &without(&pairs, &unmet), &WCAG_WEIGHTS),
            [],
            "seed {seed}"
        );
        listed += unmet.len();
    }
    assert!(listed > 0);
}

/// Putting the spoiled colors back is a repair. The search isn't sure to find the nearest one, but
/// it mustn't be far behind that.
#[test]
fn a_spoiled_theme_gets_a_repair_about_as_near_as_putting_it_back() {
    let mut too_far = Vec::new();
    for seed in 0..1000 {
        let mut random = Random(seed);
        let size = 8 + random.below(40);
        let (readable, pairs) = readable_theme(&mut random, size);
        let spoiled = spoil(&mut random, &readable);

        let mut palette = spoiled.clone();
        repair(&mut palette, &pairs, &WCAG_WEIGHTS, DEFAULT_MAX_STEPS).unwrap();
        if distance(&palette, &spoiled) > 2.0 * distance(&readable, &spoiled) {
            too_far.push(seed);
        }
    }
    assert!(too_far.is_empty(), "seeds {too_far:?}");
}

#[test]
fn a_theme_of_ten_thousand_colors_is_repaired() {
    let (palette, pairs) = theme(&mut Random(1), 10_000, 0);
    assert_eq!(checked_repair(&palette, &pairs, &WCAG_WEIGHTS), []);
}

#[test]
fn the_faults_in_a_large_theme_are_found_without_giving_up() {
    let (palette, pairs) = theme(&mut Random(1), 500, 10);
    let unmet = checked_repair(&palette, &pairs, &WCAG_WEIGHTS);
    assert!(!unmet.is_empty() && unmet.iter().all(|each| each.reason == Reason::Impossible));
}

/// Nearly black text at this opacity has 7 to 1 on nearly white, so each of these has a repair.
#[test]
fn translucent_text_on_many_translucent_layers_is_repaired() {
    for seed in 0..20 {
        let mut random = Random(seed);
        let alphas = [190, 40, 90, 20, 60, 100, 30, 255];
        let palette = alphas.map(|alpha| Color { alpha, ..random.color(0, 255) });
        let pairs = [Pair { text: 0, backgrounds: (1..8).collect(), min_ratio: 7.0 }];
        assert_eq!(checked_repair(&palette, &pairs, &WCAG_WEIGHTS), [], "seed {seed}");
    }
}

#[test]
fn text_on_a_stack_of_tints_is_repaired_if_it_was_once_readable() {
    let mut refused = Vec::new();
    for seed in 0..200 {
        let (_, spoiled, pairs) = spoiled_stack(&mut Random(seed));
        if !checked_repair(&spoiled, &pairs, &WCAG_WEIGHTS).is_empty() {
            refused.push(seed);
        }
    }
    assert!(refused.is_empty(), "seeds {refused:?}");
}

#[test]
fn a_tangle_of_pairs_is_decided() {
    let (palette, pairs) = tangle(&mut Random(1), 300, 900, 4.5);
    let unmet = checked_repair(&palette, &pairs, &WCAG_WEIGHTS);
    assert!(unmet.iter().all(|each| each.reason == Reason::Impossible));
}

/// Sixteen colors can't all be 1.25 apart, but only trying them in every order would show it.
#[test]
fn a_hostile_theme_is_given_up_on() {
    let palette = [Color { red: 128, green: 128, blue: 128, alpha: 255, is_locked: false }; 16];
    let pairs: Vec<Pair> = (0..16)
        .flat_map(|text| {
            (0..text).map(move |other| Pair { text, backgrounds: vec![other], min_ratio: 1.25 })
        })
        .collect();
    let unmet = checked_repair(&palette, &pairs, &WCAG_WEIGHTS);
    assert!(unmet.iter().any(|each| each.reason == Reason::OutOfSteps));
}

#[test]
fn a_mistake_arrives_as_its_own_case() {
    let pairs = [Pair { text: 0, backgrounds: vec![1], min_ratio: 4.5 }];
    let result = repair(&mut [], &pairs, &WCAG_WEIGHTS, DEFAULT_MAX_STEPS);
    assert!(matches!(result, Err(stet::Error::Failed(Refusal::UnknownColor { pair: 0 }))));
}

#[test]
fn an_empty_design_gives_the_same_answers() {
    for seed in 0..60 {
        let (mut plain, pairs) = theme(&mut Random(seed), 10 + seed as usize, seed as usize % 20);
        let mut designed = plain.clone();
        assert_eq!(
            answer_within(&Design::with_defaults(), &mut designed, &pairs),
            answer(&mut plain, &pairs, &WCAG_WEIGHTS)
        );
        assert_eq!(designed, plain);
    }
}

#[test]
fn limits_of_zero_give_the_same_answers_as_locks() {
    for seed in 0..100 {
        let mut random = Random(seed);
        let (mut locked, pairs) = theme(&mut random, 12, 15);
        let mut design = design(&mut random, &pairs);
        let mut limited: Vec<_> =
            locked.iter().map(|it| Color { is_locked: false, ..*it }).collect();
        let expected = answer_within(&design, &mut locked, &pairs);

        let held = (0..locked.len()).filter(|&at| locked[at].is_locked);
        design.limits.extend(held.map(|color| Limit { color, max_change: 0 }));
        assert_eq!(answer_within(&design, &mut limited, &pairs), expected, "seed {seed}");
        assert_eq!(distance(&limited, &locked), 0.0, "seed {seed}");
    }
}

#[test]
fn a_spoiled_theme_gets_a_near_repair_within_a_design_that_allows_putting_it_back() {
    for seed in 0..1000 {
        let mut random = Random(seed);
        let size = 8 + random.below(40);
        let (readable, pairs) = readable_theme(&mut random, size);
        let spoiled = spoil(&mut random, &readable);
        let design = design_around(&mut random, &readable, &spoiled, &pairs);

        let (palette, unmet) = checked_within(&design, &spoiled, &pairs);
        assert_eq!(unmet, [], "seed {seed}");
        assert!(distance(&palette, &spoiled) <= 2.0 * distance(&readable, &spoiled), "seed {seed}");
    }
}

#[test]
fn a_stack_of_tints_is_repaired_within_a_design_that_allows_putting_it_back() {
    for seed in 0..600 {
        let mut random = Random(seed);
        let (readable, spoiled, pairs) = spoiled_stack(&mut random);
        let design = design_around(&mut random, &readable, &spoiled, &pairs);
        assert_eq!(checked_within(&design, &spoiled, &pairs).1, [], "seed {seed}");
    }
}

#[test]
fn a_gray_stack_that_has_a_repair_gets_one_at_most_twice_as_far_as_the_nearest() {
    let (mut repairable, mut refused, mut too_far) = (0, Vec::new(), Vec::new());
    for seed in 0..1000 {
        let mut random = Random(seed);
        let (given, pairs, design) = gray_stack(&mut random, 1 + seed as usize % 7);
        let headroom = [0.0, 0.0, 0.3][random.below(3)];
        let least = least_distance(&given, &raised(headroom, &given, &pairs)[0], &design);
        if least == 0.0 || least.is_infinite() {
            continue;
        }

        repairable += 1;
        let (palette, unmet) = checked_with_headroom(headroom, &design, &given, &pairs);
        if !unmet.is_empty() {
            refused.push(seed);
        } else if distance(&palette, &given) > 2.0 * least {
            too_far.push(seed);
        }
    }
    assert!(repairable > 250);
    assert_eq!((refused, too_far), (vec![], vec![]), "of {repairable}");
}

/// Each spacing and each pair asks for nearly what it had, and then the page and the tints are
/// lightened. Putting them back is a repair.
#[test]
fn a_stack_with_hues_and_several_texts_gets_a_repair_about_as_near_as_putting_it_back() {
    for seed in 0..200 {
        let mut random = Random(seed);
        let mut known = vec![random.color(5, 30)];
        for _ in 0..3 + seed % 4 {
            known.push(Color { alpha: 10 + random.below(20) as u8, ..random.color(150, 220) });
        }
        known.push(Color { alpha: 153, ..random.color(225, 255) });
        let (mut known, mut pairs, mut design) = stack(known, 1.0);
        let mut given: Vec<_> =
            known.iter().map(|it| shifted(it, random.below(36) as i32)).collect();
        given[pairs[0].text] = known[pairs[0].text];

        for _ in 0..random.below(4) {
            let backgrounds = pairs[0].backgrounds[random.below(3)..].to_vec();
            pairs.push(Pair { text: known.len(), backgrounds, min_ratio: 1.0 });
            known.push(random.color(170, 255));
        }
        given.extend_from_slice(&known[given.len()..]);
        for pair in &mut pairs {
            pair.min_ratio = 0.99 * contrast(&known, pair, &WCAG_WEIGHTS);
        }
        for spacing in &mut design.spacings {
            spacing.min_ratio = 0.99 * ratio(luminances(&known, spacing, &WCAG_WEIGHTS));
        }

        let (palette, unmet) = checked_within(&design, &given, &pairs);
        assert_eq!(unmet, [], "seed {seed}");
        assert!(distance(&palette, &given) <= 2.0 * distance(&known, &given), "seed {seed}");
    }
}

#[test]
fn the_pairs_that_are_not_listed_can_be_repaired_within_the_whole_design() {
    let mut listed = 0;
    for seed in 0..60 {
        let mut random = Random(seed);
        let (palette, pairs) = theme(&mut random, 10 + seed as usize, 5);
        let mut design = design(&mut random, &pairs);
        let (_, unmet) = checked_within(&design, &palette, &pairs);
        assert!(unmet.iter().all(|each| each.reason == Reason::Impossible), "seed {seed}");

        // As spacings, the kept sides outlast the pairs that are dropped.
        design.spacings.extend(design.kept_sides.drain(..).map(|at| sides(&pairs[at])));
        assert_eq!(
            checked_within(&design, &palette, &without(&pairs, &unmet)).1,
            [],
            "seed {seed}"
        );
        listed += unmet.len();
    }
    assert!(listed > 0);
}

#[test]
fn a_mistake_in_a_design_arrives_as_its_own_case() {
    let design = Design { kept_sides: vec![0], ..Design::with_defaults() };
    let result = repair_with_design(&mut [], &[], &design, &WCAG_WEIGHTS, DEFAULT_MAX_STEPS, 0.0);
    let Err(stet::Error::Failed(Failure::DesignMistake(mistake))) = result else {
        panic!("{result:?}")
    };
    assert_eq!(mistake, DesignMistake::UnknownPair { kept_side: 0 });
}

#[test]
fn a_headroom_gives_the_same_repair_as_raising_the_ratios() {
    let mut repaired = 0;
    for seed in 0..200 {
        let mut random = Random(seed);
        let size = 8 + random.below(40);
        let (readable, pairs) = readable_theme(&mut random, size);
        let spoiled = spoil(&mut random, &readable);
        let design = design_around(&mut random, &readable, &spoiled, &pairs);
        let headroom = [0.1, 0.3, 1.0][random.below(3)];

        let (palette, unmet) = checked_with_headroom(headroom, &design, &spoiled, &pairs);
        let (expected, listed) =
            checked_within(&design, &spoiled, &raised(headroom, &spoiled, &pairs));
        assert_eq!(palette, expected, "seed {seed}");
        assert!(unmet.iter().map(|it| it.pair).eq(listed.iter().map(|it| it.pair)), "seed {seed}");

        // Putting the colors back passes every pair, so none is impossible.
        assert!(unmet.iter().all(|each| each.reason == Reason::NoHeadroom), "seed {seed}");
        repaired += usize::from(palette != spoiled);
    }
    assert!(repaired > 100);
}

#[test]
fn a_listed_pair_lacks_only_headroom_if_it_can_be_repaired_without_any() {
    let mut reasons = Vec::new();
    for seed in 0..40 {
        let (palette, pairs) = theme(&mut Random(seed), 10 + seed as usize, 20);
        let design = Design::with_defaults();
        let (_, unmet) = checked_with_headroom(1.0, &design, &palette, &pairs);
        let rest = without(&pairs, &unmet);
        assert_eq!(checked_with_headroom(1.0, &design, &palette, &rest).1, [], "seed {seed}");

        for each in unmet {
            let together = [&rest[..], &pairs[each.pair..=each.pair]].concat();
            let can_pass = checked_within(&design, &palette, &together).1.is_empty();
            let expected = if can_pass { Reason::NoHeadroom } else { Reason::Impossible };
            assert_eq!(each.reason, expected, "seed {seed}");
            reasons.push(each.reason);
        }
    }
    assert!(reasons.contains(&Reason::NoHeadroom) && reasons.contains(&Reason::Impossible));
}

#[test]
fn a_theme_of_ten_thousand_colors_is_repaired_with_a_headroom() {
    let (palette, pairs) = theme(&mut Random(1), 10_000, 0);
    assert_eq!(checked_with_headroom(0.3, &Design::with_defaults(), &palette, &pairs).1, []);
}

#[test]
fn a_bad_headroom_arrives_as_its_own_case() {
    let design = Design::with_defaults();
    for headroom in [-0.1, 1.5, f64::INFINITY, f64::NAN] {
        let result =
            repair_with_design(&mut [], &[], &design, &WCAG_WEIGHTS, DEFAULT_MAX_STEPS, headroom);
        assert!(matches!(result, Err(stet::Error::Failed(Failure::BadHeadroom(BadHeadroom {})))));
    }
}

#[test]
fn a_theme_that_a_million_steps_repair_is_soon_repaired_under_any_larger_limit() {
    let mut easy = 0;
    for seed in 0..400 {
        let mut random = Random(seed);
        let (given, pairs, design) = if seed % 4 == 0 {
            gray_stack(&mut random, 3 + seed as usize / 4 % 5)
        } else {
            let (readable, spoiled, pairs) = spoiled_stack(&mut random);
            let design = design_around(&mut random, &readable, &spoiled, &pairs);
            (spoiled, pairs, design)
        };
        let is_repaired = |max_steps| {
            repair_with_design(&mut given.clone(), &pairs, &design, &WCAG_WEIGHTS, max_steps, 0.0)
                .is_ok()
        };
        if !is_repaired(1_000_000) {
            continue;
        }

        easy += 1;
        for max_steps in [4_000_000_000, 1 << 56] {
            let start = Instant::now();
            assert!(is_repaired(max_steps), "seed {seed}");
            assert!(start.elapsed().as_secs() < 2, "seed {seed} with {max_steps} steps");
        }
    }
    assert!(easy > 300);
}
