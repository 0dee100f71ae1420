//! Calls the built library, and judges its answers.
pub mod common;

use common::theme::{Call::*, Theme};
use common::{formulas::*, generators::*};
use stet_nudge::{repair, stet, Color, Pair, Reason, Refusal, Weights};
use stet_nudge::{repair_with_design, BadHeadroom, Design, DesignMistake, Limit};
use stet_nudge::{RepairWithDesignFailure as Failure, DEFAULT_MAX_STEPS, WCAG_WEIGHTS};

#[test]
fn themes_without_locks_are_all_repaired() {
    let video = Weights { red: 0.299, green: 0.587, blue: 0.114 };
    for seed in 0..60 {
        let mut theme = light_theme(&mut Random(seed), 10 + seed as usize, 0);
        theme.weights = if seed % 2 == 0 { *WCAG_WEIGHTS } else { video };
        assert_eq!(theme.checked(Repair).unmet, [], "seed {seed}");
    }
}

#[test]
fn dropping_the_listed_pairs_leaves_a_theme_that_can_be_repaired() {
    let mut listed = 0;
    for seed in 0..60 {
        let theme = light_theme(&mut Random(seed), 10 + seed as usize, 20);
        let unmet = theme.checked(Repair).unmet;
        assert!(unmet.iter().all(|each| each.reason == Reason::Impossible), "seed {seed}");
        assert_eq!(theme.without(&unmet).checked(Repair).unmet, [], "seed {seed}");
        listed += unmet.len();
    }
    assert!(listed > 0);
}

/// Putting the spoiled colors back is a repair. The search isn't sure to find the nearest one, but
/// it mustn't be far behind that.
#[test]
fn a_spoiled_theme_gets_a_repair_about_as_near_as_putting_it_back() {
    let mut too_far = Vec::new();
    for seed in 0..1000 {
        let (theme, readable) = spoiled_theme(&mut Random(seed));
        let answer = theme.checked(Repair);
        assert_eq!(answer.unmet, [], "seed {seed}");
        if distance(&answer.palette, &theme.palette) > 2.0 * distance(&readable, &theme.palette) {
            too_far.push(seed);
        }
    }
    assert!(too_far.is_empty(), "seeds {too_far:?}");
}

#[test]
fn a_theme_of_ten_thousand_colors_is_repaired() {
    assert_eq!(light_theme(&mut Random(1), 10_000, 0).checked(Repair).unmet, []);
}

#[test]
fn the_faults_in_a_large_theme_are_found_without_giving_up() {
    let unmet = light_theme(&mut Random(1), 500, 10).checked(Repair).unmet;
    assert!(!unmet.is_empty() && unmet.iter().all(|each| each.reason == Reason::Impossible));
}

/// Nearly black text at this opacity has 7 to 1 on nearly white, so each of these has a repair.
#[test]
fn translucent_text_on_many_translucent_layers_is_repaired() {
    for seed in 0..20 {
        let mut random = Random(seed);
        let alphas = [190, 40, 90, 20, 60, 100, 30, 255];
        let palette = alphas.map(|alpha| Color { alpha, ..random.color(0, 255) }).to_vec();
        let pairs = vec![Pair { text: 0, backgrounds: (1..8).collect(), min_ratio: 7.0 }];
        assert_eq!(Theme::new(palette, pairs).checked(Repair).unmet, [], "seed {seed}");
    }
}

#[test]
fn text_on_a_stack_of_tints_is_repaired_if_it_was_once_readable() {
    let mut refused = Vec::new();
    for seed in 0..200 {
        let (theme, _) = spoiled_stack(&mut Random(seed));
        if !theme.checked(Repair).unmet.is_empty() {
            refused.push(seed);
        }
    }
    assert!(refused.is_empty(), "seeds {refused:?}");
}

#[test]
fn a_tangle_of_pairs_is_decided() {
    let unmet = tangle(&mut Random(1), 300, 900, 4.5).checked(Repair).unmet;
    assert!(unmet.iter().all(|each| each.reason == Reason::Impossible));
}

#[test]
fn a_hostile_theme_is_given_up_on() {
    let unmet = hostile_theme(16, 1.25).checked(Repair).unmet;
    assert!(unmet.iter().any(|each| each.reason == Reason::OutOfSteps));
}

#[test]
fn a_mistake_arrives_as_its_own_case() {
    let result = repair(&mut [], &[on(0, 1, 4.5)], &WCAG_WEIGHTS, DEFAULT_MAX_STEPS);
    assert!(matches!(result, Err(stet::Error::Failed(Refusal::UnknownColor { pair: 0 }))));
}

#[test]
fn an_empty_design_gives_the_same_answers() {
    for seed in 0..60 {
        let theme = light_theme(&mut Random(seed), 10 + seed as usize, seed as usize % 20);
        assert_eq!(theme.checked(RepairWithDesign), theme.checked(Repair), "seed {seed}");
    }
}

#[test]
fn limits_of_zero_give_the_same_answers_as_locks() {
    for seed in 0..100 {
        let mut random = Random(seed);
        let mut locked = light_theme(&mut random, 12, 15);
        locked.design = design(&mut random, &locked.pairs);
        let mut limited = locked.clone();
        for (color, each) in limited.palette.iter_mut().enumerate().filter(|it| it.1.is_locked) {
            each.is_locked = false;
            limited.design.limits.push(Limit { color, max_change: 0 });
        }

        let [expected, answer] = [locked, limited].map(|theme| theme.checked(RepairWithDesign));
        assert_eq!(answer.changed, expected.changed, "seed {seed}");
        assert_eq!(answer.unmet, expected.unmet, "seed {seed}");
        assert_eq!(distance(&answer.palette, &expected.palette), 0.0, "seed {seed}");
    }
}

#[test]
fn a_spoiled_theme_gets_a_near_repair_within_a_design_that_allows_putting_it_back() {
    for seed in 0..1000 {
        let mut random = Random(seed);
        let (mut theme, readable) = spoiled_theme(&mut random);
        theme.design = design_around(&mut random, &theme, &readable);

        let answer = theme.checked(RepairWithDesign);
        assert_eq!(answer.unmet, [], "seed {seed}");
        let most = 2.0 * distance(&readable, &theme.palette);
        assert!(distance(&answer.palette, &theme.palette) <= most, "seed {seed}");
    }
}

#[test]
fn a_stack_of_tints_is_repaired_within_a_design_that_allows_putting_it_back() {
    for seed in 0..600 {
        let mut random = Random(seed);
        let (mut theme, readable) = spoiled_stack(&mut random);
        theme.design = design_around(&mut random, &theme, &readable);
        assert_eq!(theme.checked(RepairWithDesign).unmet, [], "seed {seed}");
    }
}

/// How far away the nearest repair of a gray stack is, or infinity if it has none. From the page
/// up, it tries every gray for a layer on every gray that the level beneath could show.
fn least_distance(theme: &Theme) -> f64 {
    let Theme { palette: given, pairs, design, weights, .. } = &theme.raised();
    let pair = &pairs[0];
    let light: Vec<f64> = (0..256).map(|it| luminance([f64::from(it); 3], weights)).collect();
    let mut least = [f64::INFINITY; 256];
    least[0] = 0.0;
    for (at, color) in given.iter().enumerate() {
        let spacing = design.spacings.iter().find(|each| each.first[0] == at);
        let spacing = spacing.map(|it| (luminances(given, it, weights), it.min_ratio));
        let allows = |now| {
            spacing.is_none_or(|(was, min_ratio)| stays_apart(now, was, min_ratio))
                && (at != pair.text || ratio(now) >= pair.min_ratio)
        };
        let mut next = [f64::INFINITY; 256];
        for below in (0..256).filter(|&it| least[it].is_finite()) {
            for shade in (0..=255).map(|it| gray(it, color.alpha)) {
                let shown = paint(&shade, [below as f64; 3])[0] as usize;
                if allows([light[shown], light[below]]) {
                    next[shown] = next[shown].min(least[below] + distance(&[shade], &[*color]));
                }
            }
        }
        least = next;
    }
    least.into_iter().fold(f64::INFINITY, f64::min)
}

#[test]
fn a_gray_stack_that_has_a_repair_gets_one_at_most_twice_as_far_as_the_nearest() {
    let (mut repairable, mut refused, mut too_far) = (0, Vec::new(), Vec::new());
    for seed in 0..1000 {
        let mut random = Random(seed);
        let mut theme = gray_stack(&mut random, 1 + seed as usize % 7);
        theme.headroom = [0.0, 0.0, 0.3][random.below(3)];
        let least = least_distance(&theme);
        if least == 0.0 || least.is_infinite() {
            continue;
        }

        repairable += 1;
        let answer = theme.checked(RepairWithDesign);
        if !answer.unmet.is_empty() {
            refused.push(seed);
        } else if distance(&answer.palette, &theme.palette) > 2.0 * least {
            too_far.push(seed);
        }
    }
    assert!(repairable > 250);
    assert_eq!((refused, too_far), (vec![], vec![]), "of {repairable}");
}

/// Each spacing and each pair asks for nearly what it had, and then the page and the tints are
/// lightened. Putting them back is a repair.
#[test]
fn a_stack_with_hues_and_several_texts_gets_a_repair_about_as_near_as_putting_it_back() {
    for seed in 0..200 {
        let mut random = Random(seed);
        let mut known = vec![random.color(5, 30)];
        for _ in 0..3 + seed % 4 {
            known.push(Color { alpha: 10 + random.below(20) as u8, ..random.color(150, 220) });
        }
        let text = known.len();
        known.push(Color { alpha: 153, ..random.color(225, 255) });
        let given = known.iter().map(|it| shifted(it, random.below(36) as i32)).collect();
        let mut theme = stack(given, 1.0);
        theme.palette[text] = known[text];

        for _ in 0..random.below(4) {
            let backgrounds = theme.pairs[0].backgrounds[random.below(3)..].to_vec();
            theme.pairs.push(Pair { text: known.len(), backgrounds, min_ratio: 1.0 });
            known.push(random.color(170, 255));
        }
        theme.palette.extend_from_slice(&known[text + 1..]);
        for pair in &mut theme.pairs {
            pair.min_ratio = 0.99 * contrast(&known, pair, &theme.weights);
        }
        for spacing in &mut theme.design.spacings {
            spacing.min_ratio = 0.99 * ratio(luminances(&known, spacing, &theme.weights));
        }

        let answer = theme.checked(RepairWithDesign);
        assert_eq!(answer.unmet, [], "seed {seed}");
        let most = 2.0 * distance(&known, &theme.palette);
        assert!(distance(&answer.palette, &theme.palette) <= most, "seed {seed}");
    }
}

#[test]
fn the_pairs_that_are_not_listed_can_be_repaired_within_the_whole_design() {
    let mut listed = 0;
    for seed in 0..60 {
        let mut random = Random(seed);
        let mut theme = light_theme(&mut random, 10 + seed as usize, 5);
        theme.design = design(&mut random, &theme.pairs);
        let unmet = theme.checked(RepairWithDesign).unmet;
        assert!(unmet.iter().all(|each| each.reason == Reason::Impossible), "seed {seed}");

        // As spacings, the kept sides outlast the pairs that are dropped.
        let Theme { pairs, design, .. } = &mut theme;
        design.spacings.extend(design.kept_sides.drain(..).map(|at| sides(&pairs[at])));
        assert_eq!(theme.without(&unmet).checked(RepairWithDesign).unmet, [], "seed {seed}");
        listed += unmet.len();
    }
    assert!(listed > 0);
}

#[test]
fn a_mistake_in_a_design_arrives_as_its_own_case() {
    let design = Design { kept_sides: vec![0], ..Design::with_defaults() };
    let result = repair_with_design(&mut [], &[], &design, &WCAG_WEIGHTS, DEFAULT_MAX_STEPS, 0.0);
    let Err(stet::Error::Failed(Failure::DesignMistake(mistake))) = result else {
        panic!("{result:?}")
    };
    assert_eq!(mistake, DesignMistake::UnknownPair { kept_side: 0 });
}

#[test]
fn a_headroom_gives_the_same_repair_as_raising_the_ratios() {
    let mut repaired = 0;
    for seed in 0..200 {
        let mut random = Random(seed);
        let (mut theme, readable) = spoiled_theme(&mut random);
        theme.design = design_around(&mut random, &theme, &readable);
        theme.headroom = [0.1, 0.3, 1.0][random.below(3)];

        let answer = theme.checked(RepairWithDesign);
        let expected = theme.raised().checked(RepairWithDesign);
        assert_eq!(answer.palette, expected.palette, "seed {seed}");
        assert_eq!(answer.listed(), expected.listed(), "seed {seed}");

        // Putting the colors back passes every pair, so none is impossible.
        assert!(answer.unmet.iter().all(|each| each.reason == Reason::NoHeadroom), "seed {seed}");
        repaired += usize::from(answer.palette != theme.palette);
    }
    assert!(repaired > 100);
}

#[test]
fn a_listed_pair_lacks_only_headroom_if_it_can_be_repaired_without_any() {
    let mut reasons = Vec::new();
    for seed in 0..40 {
        let mut theme = light_theme(&mut Random(seed), 10 + seed as usize, 20);
        theme.headroom = 1.0;
        let unmet = theme.checked(RepairWithDesign).unmet;
        let rest = theme.without(&unmet);
        assert_eq!(rest.checked(RepairWithDesign).unmet, [], "seed {seed}");

        for each in unmet {
            let mut together = Theme { headroom: 0.0, ..rest.clone() };
            together.pairs.push(theme.pairs[each.pair].clone());
            let can_pass = together.checked(RepairWithDesign).unmet.is_empty();
            let expected = if can_pass { Reason::NoHeadroom } else { Reason::Impossible };
            assert_eq!(each.reason, expected, "seed {seed}");
            reasons.push(each.reason);
        }
    }
    assert!(reasons.contains(&Reason::NoHeadroom) && reasons.contains(&Reason::Impossible));
}

#[test]
fn a_theme_of_ten_thousand_colors_is_repaired_with_a_headroom() {
    let theme = Theme { headroom: 0.3, ..light_theme(&mut Random(1), 10_000, 0) };
    assert_eq!(theme.checked(RepairWithDesign).unmet, []);
}

#[test]
fn a_bad_headroom_arrives_as_its_own_case() {
    let design = Design::with_defaults();
    for headroom in [-0.1, 1.5, f64::INFINITY, f64::NAN] {
        let result =
            repair_with_design(&mut [], &[], &design, &WCAG_WEIGHTS, DEFAULT_MAX_STEPS, headroom);
        assert!(matches!(result, Err(stet::Error::Failed(Failure::BadHeadroom(BadHeadroom {})))));
    }
}
