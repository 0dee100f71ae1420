//! Calls the built library with limits, kept sides and spacings.
pub mod common;

use common::formulas::{distance, sides};
use common::generators::*;
use common::theme::{Call::*, Theme};
use stet_nudge::{repair_with_design, stet, Design, DesignMistake, Limit, Reason};
use stet_nudge::{RepairWithDesignFailure as Failure, DEFAULT_MAX_STEPS, WCAG_WEIGHTS};

#[test]
fn an_empty_design_gives_the_same_answers() {
    for seed in 0..60 {
        let theme = light_theme(&mut Random(seed), 10 + seed as usize, seed as usize % 20);
        assert_eq!(theme.checked(RepairWithDesign), theme.checked(Repair), "seed {seed}");
    }
}

#[test]
fn limits_of_zero_give_the_same_answers_as_locks() {
    for seed in 0..100 {
        let mut random = Random(seed);
        let mut locked = light_theme(&mut random, 12, 15);
        locked.design = design(&mut random, &locked.pairs);
        let mut limited = locked.clone();
        for (color, each) in limited.palette.iter_mut().enumerate().filter(|it| it.1.is_locked) {
            each.is_locked = false;
            limited.design.limits.push(Limit { color, max_change: 0 });
        }

        let [expected, answer] = [locked, limited].map(|theme| theme.checked(RepairWithDesign));
        assert_eq!(answer.changed, expected.changed, "seed {seed}");
        assert_eq!(answer.unmet, expected.unmet, "seed {seed}");
        assert_eq!(distance(&answer.palette, &expected.palette), 0.0, "seed {seed}");
    }
}

#[test]
fn a_spoiled_theme_gets_a_near_repair_within_a_design_that_allows_putting_it_back() {
    for seed in 0..1000 {
        let mut random = Random(seed);
        let (mut theme, readable) = spoiled_theme(&mut random);
        theme.design = design_around(&mut random, &theme, &readable);

        let answer = theme.checked(RepairWithDesign);
        assert_eq!(answer.unmet, [], "seed {seed}");
        let most = 2.0 * distance(&readable, &theme.palette);
        assert!(distance(&answer.palette, &theme.palette) <= most, "seed {seed}");
    }
}

#[test]
fn a_stack_of_tints_is_repaired_within_a_design_that_allows_putting_it_back() {
    for seed in 0..600 {
        let mut random = Random(seed);
        let (mut theme, readable) = spoiled_stack(&mut random);
        theme.design = design_around(&mut random, &theme, &readable);
        assert_eq!(theme.checked(RepairWithDesign).unmet, [], "seed {seed}");
    }
}

#[test]
fn the_pairs_that_are_not_listed_can_be_repaired_within_the_whole_design() {
    let mut listed = 0;
    for seed in 0..60 {
        let mut random = Random(seed);
        let mut theme = light_theme(&mut random, 10 + seed as usize, 5);
        theme.design = design(&mut random, &theme.pairs);
        let unmet = theme.checked(RepairWithDesign).unmet;
        assert!(unmet.iter().all(|each| each.reason == Reason::Impossible), "seed {seed}");

        // As spacings, the kept sides outlast the pairs that are dropped.
        let Theme { pairs, design, .. } = &mut theme;
        design.spacings.extend(design.kept_sides.drain(..).map(|at| sides(&pairs[at])));
        assert_eq!(theme.without(&unmet).checked(RepairWithDesign).unmet, [], "seed {seed}");
        listed += unmet.len();
    }
    assert!(listed > 0);
}

#[test]
fn a_mistake_in_a_design_arrives_as_its_own_case() {
    let design = Design { kept_sides: vec![0], ..Design::with_defaults() };
    let result = repair_with_design(&mut [], &[], &design, &WCAG_WEIGHTS, DEFAULT_MAX_STEPS, 0.0);
    let Err(stet::Error::Failed(Failure::DesignMistake(mistake))) = result else {
        panic!("{result:?}")
    };
    assert_eq!(mistake, DesignMistake::UnknownPair { kept_side: 0 });
}
