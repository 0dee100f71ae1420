//! Calls the built library, and judges its answers.
pub mod common;

use common::{checker::*, formulas::*, generators::*};
use std::time::Instant;
use stet_nudge::{repair, stet, Color, Pair, Reason, Refusal, Weights};
use stet_nudge::{repair_with_design, BadHeadroom, Design, DesignMistake, Limit};
use stet_nudge::{RepairWithDesignFailure as Failure, DEFAULT_MAX_STEPS, WCAG_WEIGHTS};

#[test]
fn themes_without_locks_are_all_repaired() {
    let video = Weights { red: 0.299, green: 0.587, blue: 0.114 };
    for seed in 0..60 {
        let (palette, pairs) = theme(&mut Random(seed), 10 + seed as usize, 0);
        let weights = if seed % 2 == 0 { &WCAG_WEIGHTS } else { &video };
        assert_eq!(checked_repair(&palette, &pairs, weights), [], "seed {seed}");
    }
}

#[test]
fn dropping_the_listed_pairs_leaves_a_theme_that_can_be_repaired() {
    let mut listed = 0;
    for seed in 0..60 {
        let (palette, pairs) = theme(&mut Random(seed), 10 + seed as usize, 20);
        let unmet = checked_repair(&palette, &pairs, &WCAG_WEIGHTS);
        assert!(unmet.iter().all(|each| each.reason == Reason::Impossible), "seed {seed}");
        assert_eq!(
            checked_repair(&palette, &without(&pairs, &unmet), &WCAG_WEIGHTS),
            [],
            "seed {seed}"
        );
        listed += unmet.len();
    }
    assert!(listed > 0);
}

/// Putting the spoiled colors back is a repair. The search isn't sure to find the nearest one, but
/// it mustn't be far behind that.
#[test]
fn a_spoiled_theme_gets_a_repair_about_as_near_as_putting_it_back() {
    let mut too_far = Vec::new();
    for seed in 0..1000 {
        let mut random = Random(seed);
        let size = 8 + random.below(40);
        let (readable, pairs) = readable_theme(&mut random, size);
        let spoiled = spoil(&mut random, &readable);

        let mut palette = spoiled.clone();
        repair(&mut palette, &pairs, &WCAG_WEIGHTS, DEFAULT_MAX_STEPS).unwrap();
        if distance(&palette, &spoiled) > 2.0 * distance(&readable, &spoiled) {
            too_far.push(seed);
        }
    }
    assert!(too_far.is_empty(), "seeds {too_far:?}");
}

#[test]
fn a_theme_of_ten_thousand_colors_is_repaired() {
    let (palette, pairs) = theme(&mut Random(1), 10_000, 0);
    assert_eq!(checked_repair(&palette, &pairs, &WCAG_WEIGHTS), []);
}

#[test]
fn the_faults_in_a_large_theme_are_found_without_giving_up() {
    let (palette, pairs) = theme(&mut Random(1), 500, 10);
    let unmet = checked_repair(&palette, &pairs, &WCAG_WEIGHTS);
    assert!(!unmet.is_empty() && unmet.iter().all(|each| each.reason == Reason::Impossible));
}

/// Nearly black text at this opacity has 7 to 1 on nearly white, so each of these has a repair.
#[test]
fn translucent_text_on_many_translucent_layers_is_repaired() {
    for seed in 0..20 {
        let mut random = Random(seed);
        let alphas = [190, 40, 90, 20, 60, 100, 30, 255];
        let palette = alphas.map(|alpha| Color { alpha, ..random.color(0, 255) });
        let pairs = [Pair { text: 0, backgrounds: (1..8).collect(), min_ratio: 7.0 }];
        assert_eq!(checked_repair(&palette, &pairs, &WCAG_WEIGHTS), [], "seed {seed}");
    }
}

#[test]
fn text_on_a_stack_of_tints_is_repaired_if_it_was_once_readable() {
    let mut refused = Vec::new();
    for seed in 0..200 {
        let (_, spoiled, pairs) = spoiled_stack(&mut Random(seed));
        if !checked_repair(&spoiled, &pairs, &WCAG_WEIGHTS).is_empty() {
            refused.push(seed);
        }
    }
    assert!(refused.is_empty(), "seeds {refused:?}");
}

#[test]
fn a_tangle_of_pairs_is_decided() {
    let (palette, pairs) = tangle(&mut Random(1), 300, 900, 4.5);
    let unmet = checked_repair(&palette, &pairs, &WCAG_WEIGHTS);
    assert!(unmet.iter().all(|each| each.reason == Reason::Impossible));
}

/// Sixteen colors can't all be 1.25 apart, but only trying them in every order would show it.
#[test]
fn a_hostile_theme_is_given_up_on() {
    let palette = [Color { red: 128, green: 128, blue: 128, alpha: 255, is_locked: false }; 16];
    let pairs: Vec<Pair> = (0..16)
        .flat_map(|text| {
            (0..text).map(move |other| Pair { text, backgrounds: vec![other], min_ratio: 1.25 })
        })
        .collect();
    let unmet = checked_repair(&palette, &pairs, &WCAG_WEIGHTS);
    assert!(unmet.iter().any(|each| each.reason == Reason::OutOfSteps));
}

#[test]
fn a_mistake_arrives_as_its_own_case() {
    let pairs = [Pair { text: 0, backgrounds: vec![1], min_ratio: 4.5 }];
    let result = repair(&mut [], &pairs, &WCAG_WEIGHTS, DEFAULT_MAX_STEPS);
    assert!(matches!(result, Err(stet::Error::Failed(Refusal::UnknownColor { pair: 0 }))));
}

#[test]
fn an_empty_design_gives_the_same_answers() {
    for seed in 0..60 {
        let (mut plain, pairs) = theme(&mut Random(seed), 10 + seed as usize, seed as usize % 20);
        let mut designed = plain.clone();
        assert_eq!(
            answer_within(&Design::with_defaults(), &mut designed, &pairs),
            answer(&mut plain, &pairs, &WCAG_WEIGHTS)
        );
        assert_eq!(designed, plain);
    }
}

#[test]
fn limits_of_zero_give_the_same_answers_as_locks() {
    for seed in 0..100 {
        let mut random = Random(seed);
        let (mut locked, pairs) = theme(&mut random, 12, 15);
        let mut design = design(&mut random, &pairs);
        let mut limited: Vec<_> =
            locked.iter().map(|it| Color { is_locked: false, ..*it }).collect();
        let expected = answer_within(&design, &mut locked, &pairs);

        let held = (0..locked.len()).filter(|&at| locked[at].is_locked);
        design.limits.extend(held.map(|color| Limit { color, max_change: 0 }));
        assert_eq!(answer_within(&design, &mut limited, &pairs), expected, "seed {seed}");
        assert_eq!(distance(&limited, &locked), 0.0, "seed {seed}");
    }
}

#[test]
fn a_spoiled_theme_gets_a_near_repair_within_a_design_that_allows_putting_it_back() {
    for seed in 0..1000 {
        let mut random = Random(seed);
        let size = 8 + random.below(40);
        let (readable, pairs) = readable_theme(&mut random, size);
        let spoiled = spoil(&mut random, &readable);
        let design = design_around(&mut random, &readable, &spoiled, &pairs);

        let (palette, unmet) = checked_within(&design, &spoiled, &pairs);
        assert_eq!(unmet, [], "seed {seed}");
        assert!(distance(&palette, &spoiled) <= 2.0 * distance(&readable, &spoiled), "seed {seed}");
    }
}

#[test]
fn a_stack_of_tints_is_repaired_within_a_design_that_allows_putting_it_back() {
    for seed in 0..600 {
        let mut random = Random(seed);
        let (readable, spoiled, pairs) = spoiled_stack(&mut random);
        let design = design_around(&mut random, &readable, &spoiled, &pairs);
        assert_eq!(checked_within(&design, &spoiled, &pairs).1, [], "seed {seed}");
    }
}

/// How far away the nearest repair of a gray stack is, or infinity if it has none. From the page
/// up, it tries every gray for a layer on every gray that the level beneath could show.
fn least_distance(given: &[Color], pair: &Pair, design: &Design) -> f64 {
    let light: Vec<f64> = (0..256).map(|it| luminance([f64::from(it); 3], &WCAG_WEIGHTS)).collect();
    let mut least = [f64::INFINITY; 256];
    least[0] = 0.0;
    for (at, color) in given.iter().enumerate() {
        let spacing = design.spacings.iter().find(|each| each.first[0] == at);
        let spacing = spacing.map(|it| (luminances(given, it, &WCAG_WEIGHTS), it.min_ratio));
        let allows = |now| {
            spacing.is_none_or(|(was, min_ratio)| stays_apart(now, was, min_ratio))
                && (at != pair.text || ratio(now) >= pair.min_ratio)
        };
        let mut next = [f64::INFINITY; 256];
        for below in (0..256).filter(|&it| least[it].is_finite()) {
            for shade in (0..=255).map(|it| gray(it, color.alpha)) {
                let shown = paint(&shade, [below as f64; 3])[0] as usize;
                if allows([light[shown], light[below]]) {
                    next[shown] = next[shown].min(least[below] + distance(&[shade], &[*color]));
                }
            }
        }
        least = next;
    }
    least.into_iter().fold(f64::INFINITY, f64::min)
}

#[test]
fn a_gray_stack_that_has_a_repair_gets_one_at_most_twice_as_far_as_the_nearest() {
    let (mut repairable, mut refused, mut too_far) = (0, Vec::new(), Vec::new());
    for seed in 0..1000 {
        let mut random = Random(seed);
        let (given, pairs, design) = gray_stack(&mut random, 1 + seed as usize % 7);
        let headroom = [0.0, 0.0, 0.3][random.below(3)];
        let least = least_distance(&given, &raised(headroom, &given, &pairs)[0], &design);
        if least == 0.0 || least.is_infinite() {
            continue;
        }

        repairable += 1;
        let (palette, unmet) = checked_with_headroom(headroom, &design, &given, &pairs);
        if !unmet.is_empty() {
            refused.push(seed);
        } else if distance(&palette, &given) > 2.0 * least {
            too_far.push(seed);
        }
    }
    assert!(repairable > 250);
    assert_eq!((refused, too_far), (vec![], vec![]), "of {repairable}");
}

/// Each spacing and each pair asks for nearly what it had, and then the page and the tints are
/// lightened. Putting them back is a repair.
#[test]
fn a_stack_with_hues_and_several_texts_gets_a_repair_about_as_near_as_putting_it_back() {
    for seed in 0..200 {
        let mut random = Random(seed);
        let mut known = vec![random.color(5, 30)];
        for _ in 0..3 + seed % 4 {
            known.push(Color { alpha: 10 + random.below(20) as u8, ..random.color(150, 220) });
        }
        known.push(Color { alpha: 153, ..random.color(225, 255) });
        let (mut known, mut pairs, mut design) = stack(known, 1.0);
        let mut given: Vec<_> =
            known.iter().map(|it| shifted(it, random.below(36) as i32)).collect();
        given[pairs[0].text] = known[pairs[0].text];

        for _ in 0..random.below(4) {
            let backgrounds = pairs[0].backgrounds[random.below(3)..].to_vec();
            pairs.push(Pair { text: known.len(), backgrounds, min_ratio: 1.0 });
            known.push(random.color(170, 255));
        }
        given.extend_from_slice(&known[given.len()..]);
        for pair in &mut pairs {
            pair.min_ratio = 0.99 * contrast(&known, pair, &WCAG_WEIGHTS);
        }
        for spacing in &mut design.spacings {
            spacing.min_ratio = 0.99 * ratio(luminances(&known, spacing, &WCAG_WEIGHTS));
        }

        let (palette, unmet) = checked_within(&design, &given, &pairs);
        assert_eq!(unmet, [], "seed {seed}");
        assert!(distance(&palette, &given) <= 2.0 * distance(&known, &given), "seed {seed}");
    }
}

#[test]
fn the_pairs_that_are_not_listed_can_be_repaired_within_the_whole_design() {
    let mut listed = 0;
    for seed in 0..60 {
        let mut random = Random(seed);
        let (palette, pairs) = theme(&mut random, 10 + seed as usize, 5);
        let mut design = design(&mut random, &pairs);
        let (_, unmet) = checked_within(&design, &palette, &pairs);
        assert!(unmet.iter().all(|each| each.reason == Reason::Impossible), "seed {seed}");

        // As spacings, the kept sides outlast the pairs that are dropped.
        design.spacings.extend(design.kept_sides.drain(..).map(|at| sides(&pairs[at])));
        assert_eq!(
            checked_within(&design, &palette, &without(&pairs, &unmet)).1,
            [],
            "seed {seed}"
        );
        listed += unmet.len();
    }
    assert!(listed > 0);
}

#[test]
fn a_mistake_in_a_design_arrives_as_its_own_case() {
    let design = Design { kept_sides: vec![0], ..Design::with_defaults() };
    let result = repair_with_design(&mut [], &[], &design, &WCAG_WEIGHTS, DEFAULT_MAX_STEPS, 0.0);
    let Err(stet::Error::Failed(Failure::DesignMistake(mistake))) = result else {
        panic!("{result:?}")
    };
    assert_eq!(mistake, DesignMistake::UnknownPair { kept_side: 0 });
}

#[test]
fn a_headroom_gives_the_same_repair_as_raising_the_ratios() {
    let mut repaired = 0;
    for seed in 0..200 {
        let mut random = Random(seed);
        let size = 8 + random.below(40);
        let (readable, pairs) = readable_theme(&mut random, size);
        let spoiled = spoil(&mut random, &readable);
        let design = design_around(&mut random, &readable, &spoiled, &pairs);
        let headroom = [0.1, 0.3, 1.0][random.below(3)];

        let (palette, unmet) = checked_with_headroom(headroom, &design, &spoiled, &pairs);
        let (expected, listed) =
            checked_within(&design, &spoiled, &raised(headroom, &spoiled, &pairs));
        assert_eq!(palette, expected, "seed {seed}");
        assert!(unmet.iter().map(|it| it.pair).eq(listed.iter().map(|it| it.pair)), "seed {seed}");

        // Putting the colors back passes every pair, so none is impossible.
        assert!(unmet.iter().all(|each| each.reason == Reason::NoHeadroom), "seed {seed}");
        repaired += usize::from(palette != spoiled);
    }
    assert!(repaired > 100);
}

#[test]
fn a_listed_pair_lacks_only_headroom_if_it_can_be_repaired_without_any() {
    let mut reasons = Vec::new();
    for seed in 0..40 {
        let (palette, pairs) = theme(&mut Random(seed), 10 + seed as usize, 20);
        let design = Design::with_defaults();
        let (_, unmet) = checked_with_headroom(1.0, &design, &palette, &pairs);
        let rest = without(&pairs, &unmet);
        assert_eq!(checked_with_headroom(1.0, &design, &palette, &rest).1, [], "seed {seed}");

        for each in unmet {
            let together = [&rest[..], &pairs[each.pair..=each.pair]].concat();
            let can_pass = checked_within(&design, &palette, &together).1.is_empty();
            let expected = if can_pass { Reason::NoHeadroom } else { Reason::Impossible };
            assert_eq!(each.reason, expected, "seed {seed}");
            reasons.push(each.reason);
        }
    }
    assert!(reasons.contains(&Reason::NoHeadroom) && reasons.contains(&Reason::Impossible));
}

#[test]
fn a_theme_of_ten_thousand_colors_is_repaired_with_a_headroom() {
    let (palette, pairs) = theme(&mut Random(1), 10_000, 0);
    assert_eq!(checked_with_headroom(0.3, &Design::with_defaults(), &palette, &pairs).1, []);
}

#[test]
fn a_bad_headroom_arrives_as_its_own_case() {
    let design = Design::with_defaults();
    for headroom in [-0.1, 1.5, f64::INFINITY, f64::NAN] {
        let result =
            repair_with_design(&mut [], &[], &design, &WCAG_WEIGHTS, DEFAULT_MAX_STEPS, headroom);
        assert!(matches!(result, Err(stet::Error::Failed(Failure::BadHeadroom(BadHeadroom {})))));
    }
}

#[test]
fn a_theme_that_a_million_steps_repair_is_soon_repaired_under_any_larger_limit() {
    let mut easy = 0;
    for seed in 0..400 {
        let mut random = Random(seed);
        let (given, pairs, design) = if seed % 4 == 0 {
            gray_stack(&mut random, 3 + seed as usize / 4 % 5)
        } else {
            let (readable, spoiled, pairs) = spoiled_stack(&mut random);
            let design = design_around(&mut random, &readable, &spoiled, &pairs);
            (spoiled, pairs, design)
        };
        let is_repaired = |max_steps| {
            repair_with_design(&mut given.clone(), &pairs, &design, &WCAG_WEIGHTS, max_steps, 0.0)
                .is_ok()
        };
        if !is_repaired(1_000_000) {
            continue;
        }

        easy += 1;
        for max_steps in [4_000_000_000, 1 << 56] {
            let start = Instant::now();
            assert!(is_repaired(max_steps), "seed {seed}");
            assert!(start.elapsed().as_secs() < 2, "seed {seed} with {max_steps} steps");
        }
    }
    assert!(easy > 300);
}
