//! Calls the built library with no design and no headroom.
pub mod common;

use common::theme::{Call::*, Theme};
use common::{formulas::distance, generators::*};
use stet_nudge::{repair, repair_with_design, stet, Color, Pair, Reason, Refusal, Weights};
use stet_nudge::{DEFAULT_MAX_STEPS, WCAG_WEIGHTS};

#[test]
fn themes_without_locks_are_all_repaired() {
    let video = Weights { red: 0.299, green: 0.587, blue: 0.114 };
    for seed in 0..60 {
        let mut theme = light_theme(&mut Random(seed), 10 + seed as usize, 0);
        theme.weights = if seed % 2 == 0 { *WCAG_WEIGHTS } else { video };
        assert_eq!(theme.checked(Repair).unmet, [], "seed {seed}");
    }
}

#[test]
fn dropping_the_listed_pairs_leaves_a_theme_that_can_be_repaired() {
    let mut listed = 0;
    for seed in 0..60 {
        let theme = light_theme(&mut Random(seed), 10 + seed as usize, 20);
        let unmet = theme.checked(Repair).unmet;
        assert!(unmet.iter().all(|each| each.reason == Reason::Impossible), "seed {seed}");
        assert_eq!(theme.without(&unmet).checked(Repair).unmet, [], "seed {seed}");
        listed += unmet.len();
    }
    assert!(listed > 0);
}

/// Putting the spoiled colors back is a repair. The search isn't sure to find the nearest one, but
/// it mustn't be far behind that.
#[test]
fn a_spoiled_theme_gets_a_repair_about_as_near_as_putting_it_back() {
    let mut too_far = Vec::new();
    for seed in 0..1000 {
        let (theme, readable) = spoiled_theme(&mut Random(seed));
        let answer = theme.checked(Repair);
        assert_eq!(answer.unmet, [], "seed {seed}");
        if distance(&answer.palette, &theme.palette) > 2.0 * distance(&readable, &theme.palette) {
            too_far.push(seed);
        }
    }
    assert!(too_far.is_empty(), "seeds {too_far:?}");
}

#[test]
fn a_theme_of_ten_thousand_colors_is_repaired() {
    assert_eq!(light_theme(&mut Random(1), 10_000, 0).checked(Repair).unmet, []);
}

#[test]
fn the_faults_in_a_large_theme_are_found_without_giving_up() {
    let unmet = light_theme(&mut Random(1), 500, 10).checked(Repair).unmet;
    assert!(!unmet.is_empty() && unmet.iter().all(|each| each.reason == Reason::Impossible));
}

/// Nearly black text at this opacity has 7 to 1 on nearly white, so each of these has a repair.
#[test]
fn translucent_text_on_many_translucent_layers_is_repaired() {
    for seed in 0..20 {
        let mut random = Random(seed);
        let alphas = [190, 40, 90, 20, 60, 100, 30, 255];
        let palette = alphas.map(|alpha| Color { alpha, ..random.color(0, 255) }).to_vec();
        let pairs = vec![Pair { text: 0, backgrounds: (1..8).collect(), min_ratio: 7.0 }];
        assert_eq!(Theme::new(palette, pairs).checked(Repair).unmet, [], "seed {seed}");
    }
}

#[test]
fn text_on_a_stack_of_tints_is_repaired_if_it_was_once_readable() {
    let mut refused = Vec::new();
    for seed in 0..200 {
        let (theme, _) = spoiled_stack(&mut Random(seed));
        if !theme.checked(Repair).unmet.is_empty() {
            refused.push(seed);
        }
    }
    assert!(refused.is_empty(), "seeds {refused:?}");
}

#[test]
fn a_tangle_of_pairs_is_decided() {
    let unmet = tangle(&mut Random(1), 300, 900, 4.5).checked(Repair).unmet;
    assert!(unmet.iter().all(|each| each.reason == Reason::Impossible));
}

#[test]
fn a_hostile_theme_is_given_up_on() {
    let unmet = hostile_theme(16, 1.25).checked(Repair).unmet;
    assert!(unmet.iter().any(|each| each.reason == Reason::OutOfSteps));
}

#[test]
fn a_mistake_arrives_as_its_own_case() {
    let result = repair(&mut [], &[on(0, 1, 4.5)], &WCAG_WEIGHTS, DEFAULT_MAX_STEPS);
    assert!(matches!(result, Err(stet::Error::Failed(Refusal::UnknownColor { pair: 0 }))));
}

#[test]
fn a_limit_on_steps_above_the_largest_is_an_invalid_argument() {
    let page = Color { is_locked: true, ..gray(0xff, 255) };
    let theme = Theme::new(vec![gray(0x99, 255), page], vec![on(0, 1, 4.5)]);
    let (largest, too_large) = (1 << 56, (1 << 56) + 1);
    for call in [Repair, RepairWithDesign] {
        assert_eq!(theme.answer(call, largest).palette, [gray(0x76, 255), page]);
    }

    let Theme { mut palette, pairs, design, weights, .. } = theme.clone();
    let plain = repair(&mut palette, &pairs, &weights, too_large);
    let designed = repair_with_design(&mut palette, &pairs, &design, &weights, too_large, 0.0);
    let (Err(stet::Error::Call(plain)), Err(stet::Error::Call(designed))) = (plain, designed)
    else {
        panic!("a call wasn't rejected")
    };
    assert_eq!([plain.kind, designed.kind], [stet::ErrorKind::InvalidArgument; 2]);
    assert_eq!(palette, theme.palette);
}
