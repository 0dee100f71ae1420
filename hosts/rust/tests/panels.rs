//! Calls the built library on nested panels, and compares its repairs with known ones.
pub mod common;

use common::theme::{Call::RepairWithDesign, Theme};
use common::{formulas::*, generators::*};
use stet_nudge::{Color, Pair};

/// How far away the nearest repair of a gray stack is, or infinity if it has none. From the page
/// up, it tries every gray for a layer on every gray that the level beneath could show.
fn least_distance(theme: &Theme) -> f64 {
    let Theme { palette: given, pairs, design, weights, .. } = &theme.raised();
    let pair = &pairs[0];
    let light: Vec<f64> = (0..256).map(|it| luminance([f64::from(it); 3], weights)).collect();
    let mut least = [f64::INFINITY; 256];
    least[0] = 0.0;
    for (at, color) in given.iter().enumerate() {
        let spacing = design.spacings.iter().find(|each| each.first[0] == at);
        let spacing = spacing.map(|it| (luminances(given, it, weights), it.min_ratio));
        let allows = |now| {
            spacing.is_none_or(|(was, min_ratio)| stays_apart(now, was, min_ratio))
                && (at != pair.text || ratio(now) >= pair.min_ratio)
        };
        let mut next = [f64::INFINITY; 256];
        for below in (0..256).filter(|&it| least[it].is_finite()) {
            for shade in (0..=255).map(|it| gray(it, color.alpha)) {
                let shown = paint(&shade, [below as f64; 3])[0] as usize;
                if allows([light[shown], light[below]]) {
                    next[shown] = next[shown].min(least[below] + distance(&[shade], &[*color]));
                }
            }
        }
        least = next;
    }
    least.into_iter().fold(f64::INFINITY, f64::min)
}

#[test]
fn a_gray_stack_that_has_a_repair_gets_one_at_most_twice_as_far_as_the_nearest() {
    let (mut repairable, mut refused, mut too_far) = (0, Vec::new(), Vec::new());
    for seed in 0..1000 {
        let mut random = Random(seed);
        let mut theme = gray_stack(&mut random, 1 + seed as usize % 7);
        theme.headroom = [0.0, 0.0, 0.3][random.below(3)];
        let least = least_distance(&theme);
        if least == 0.0 || least.is_infinite() {
            continue;
        }

        repairable += 1;
        let answer = theme.checked(RepairWithDesign);
        if !answer.unmet.is_empty() {
            refused.push(seed);
        } else if distance(&answer.palette, &theme.palette) > 2.0 * least {
            too_far.push(seed);
        }
    }
    assert!(repairable > 250);
    assert_eq!((refused, too_far), (vec![], vec![]), "of {repairable}");
}

/// Each spacing and each pair asks for nearly what it had, and then the page and the tints are
/// lightened. Putting them back is a repair.
#[test]
fn a_stack_with_hues_and_several_texts_gets_a_repair_about_as_near_as_putting_it_back() {
    for seed in 0..200 {
        let mut random = Random(seed);
        let mut known = vec![random.color(5, 30)];
        for _ in 0..3 + seed % 4 {
            known.push(Color { alpha: 10 + random.below(20) as u8, ..random.color(150, 220) });
        }
        let text = known.len();
        known.push(Color { alpha: 153, ..random.color(225, 255) });
        let given = known.iter().map(|it| shifted(it, random.below(36) as i32)).collect();
        let mut theme = stack(given, 1.0);
        theme.palette[text] = known[text];

        for _ in 0..random.below(4) {
            let backgrounds = theme.pairs[0].backgrounds[random.below(3)..].to_vec();
            theme.pairs.push(Pair { text: known.len(), backgrounds, min_ratio: 1.0 });
            known.push(random.color(170, 255));
        }
        theme.palette.extend_from_slice(&known[text + 1..]);
        for pair in &mut theme.pairs {
            pair.min_ratio = 0.99 * contrast(&known, pair, &theme.weights);
        }
        for spacing in &mut theme.design.spacings {
            spacing.min_ratio = 0.99 * ratio(luminances(&known, spacing, &theme.weights));
        }

        let answer = theme.checked(RepairWithDesign);
        assert_eq!(answer.unmet, [], "seed {seed}");
        let most = 2.0 * distance(&known, &theme.palette);
        assert!(distance(&answer.palette, &theme.palette) <= most, "seed {seed}");
    }
}
