//! Calls the built library with a headroom.
pub mod common;

use common::generators::*;
use common::theme::{Call::RepairWithDesign, Theme};
use stet_nudge::{repair_with_design, stet, BadHeadroom, Design, Reason};
use stet_nudge::{RepairWithDesignFailure as Failure, DEFAULT_MAX_STEPS, WCAG_WEIGHTS};

#[test]
fn a_headroom_gives_the_same_repair_as_raising_the_ratios() {
    let mut repaired = 0;
    for seed in 0..200 {
        let mut random = Random(seed);
        let (mut theme, readable) = spoiled_theme(&mut random);
        theme.design = design_around(&mut random, &theme, &readable);
        theme.headroom = [0.1, 0.3, 1.0][random.below(3)];

        let answer = theme.checked(RepairWithDesign);
        let expected = theme.raised().checked(RepairWithDesign);
        assert_eq!(answer.palette, expected.palette, "seed {seed}");
        assert_eq!(answer.listed(), expected.listed(), "seed {seed}");

        // Putting the colors back passes every pair, so none is impossible.
        assert!(answer.unmet.iter().all(|each| each.reason == Reason::NoHeadroom), "seed {seed}");
        repaired += usize::from(answer.palette != theme.palette);
    }
    assert!(repaired > 100);
}

#[test]
fn a_listed_pair_lacks_only_headroom_if_it_can_be_repaired_without_any() {
    let mut reasons = Vec::new();
    for seed in 0..40 {
        let mut theme = light_theme(&mut Random(seed), 10 + seed as usize, 20);
        theme.headroom = 1.0;
        let unmet = theme.checked(RepairWithDesign).unmet;
        let rest = theme.without(&unmet);
        assert_eq!(rest.checked(RepairWithDesign).unmet, [], "seed {seed}");

        for each in unmet {
            let mut together = Theme { headroom: 0.0, ..rest.clone() };
            together.pairs.push(theme.pairs[each.pair].clone());
            let can_pass = together.checked(RepairWithDesign).unmet.is_empty();
            let expected = if can_pass { Reason::NoHeadroom } else { Reason::Impossible };
            assert_eq!(each.reason, expected, "seed {seed}");
            reasons.push(each.reason);
        }
    }
    assert!(reasons.contains(&Reason::NoHeadroom) && reasons.contains(&Reason::Impossible));
}

#[test]
fn a_theme_of_ten_thousand_colors_is_repaired_with_a_headroom() {
    let theme = Theme { headroom: 0.3, ..light_theme(&mut Random(1), 10_000, 0) };
    assert_eq!(theme.checked(RepairWithDesign).unmet, []);
}

#[test]
fn a_bad_headroom_arrives_as_its_own_case() {
    let design = Design::with_defaults();
    for headroom in [-0.1, 1.5, f64::INFINITY, f64::NAN] {
        let result =
            repair_with_design(&mut [], &[], &design, &WCAG_WEIGHTS, DEFAULT_MAX_STEPS, headroom);
        assert!(matches!(result, Err(stet::Error::Failed(Failure::BadHeadroom(BadHeadroom {})))));
    }
}
