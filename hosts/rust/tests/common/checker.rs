//! Calls the built library, and checks its answers.
use super::formulas::*;
use stet_nudge::{
    repair, repair_with_design, stet, Color, Design, Pair, Refusal, Spacing, Unmet, Weights,
};
use stet_nudge::{RepairWithDesignFailure as Failure, DEFAULT_MAX_STEPS, WCAG_WEIGHTS};

/// Repairs a copy of the palette, checks every promise, and returns the pairs that were listed.
pub fn checked_repair(given: &[Color], pairs: &[Pair], weights: &Weights) -> Vec<Unmet> {
    let mut palette = given.to_vec();
    let answer = answer(&mut palette, pairs, weights);
    check(answer, &palette, given, pairs, weights)
}

/// The same within a design. It also returns the palette that's left.
pub fn checked_within(
    design: &Design,
    given: &[Color],
    pairs: &[Pair],
) -> (Vec<Color>, Vec<Unmet>) {
    checked_with_headroom(0.0, design, given, pairs)
}

pub fn checked_with_headroom(
    headroom: f64,
    design: &Design,
    given: &[Color],
    pairs: &[Pair],
) -> (Vec<Color>, Vec<Unmet>) {
    let mut palette = given.to_vec();
    let answer = answer_with_headroom(headroom, design, &mut palette, pairs);
    let unmet = check(answer, &palette, given, &raised(headroom, given, pairs), &WCAG_WEIGHTS);
    let is_kept = |spacing: &Spacing| keeps(&palette, given, spacing, &WCAG_WEIGHTS);
    assert!(design.spacings.iter().all(is_kept));
    assert!(design.kept_sides.iter().all(|&at| is_kept(&sides(&pairs[at]))));
    for limit in &design.limits {
        assert!(largest_change(&palette[limit.color], &given[limit.color]) <= limit.max_change);
    }
    (palette, unmet)
}

/// Adds the headroom to each pair. One that passes as given needs no more than it had.
pub fn raised(headroom: f64, given: &[Color], pairs: &[Pair]) -> Vec<Pair> {
    let mut pairs = pairs.to_vec();
    for pair in &mut pairs {
        let (had, roomy) = (contrast(given, pair, &WCAG_WEIGHTS), pair.min_ratio + headroom);
        pair.min_ratio = if had >= pair.min_ratio { roomy.min(had) } else { roomy };
    }
    pairs
}

pub type Answer = Result<Vec<usize>, Refusal>;

pub fn answer(palette: &mut [Color], pairs: &[Pair], weights: &Weights) -> Answer {
    repair(palette, pairs, weights, DEFAULT_MAX_STEPS).map_err(|error| match error {
        stet::Error::Failed(refusal) => refusal,
        other => panic!("{other}"),
    })
}

pub fn answer_within(design: &Design, palette: &mut [Color], pairs: &[Pair]) -> Answer {
    answer_with_headroom(0.0, design, palette, pairs)
}

pub fn answer_with_headroom(
    headroom: f64,
    design: &Design,
    palette: &mut [Color],
    pairs: &[Pair],
) -> Answer {
    let result =
        repair_with_design(palette, pairs, design, &WCAG_WEIGHTS, DEFAULT_MAX_STEPS, headroom);
    result.map_err(|error| match error {
        stet::Error::Failed(Failure::Refusal(refusal)) => refusal,
        other => panic!("{other}"),
    })
}

fn check(
    answer: Answer,
    palette: &[Color],
    given: &[Color],
    pairs: &[Pair],
    weights: &Weights,
) -> Vec<Unmet> {
    let passes =
        |palette: &[Color], pair: &Pair| contrast(palette, pair, weights) >= pair.min_ratio;
    match answer {
        Ok(changed) => {
            assert!(pairs.iter().all(|pair| passes(palette, pair)));
            assert_eq!(changed.is_empty(), pairs.iter().all(|pair| passes(given, pair)));
            assert!(changed
                .into_iter()
                .eq((0..given.len()).filter(|&at| palette[at] != given[at])));
            for (old, new) in given.iter().zip(palette) {
                assert!(!old.is_locked || old == new);
                assert_eq!((old.alpha, old.is_locked), (new.alpha, new.is_locked));
                assert!(is_shift(old, new));
                match (hue(old), hue(new)) {
                    (Some(a), Some(b)) => {
                        assert!(((a - b + 540.0) % 360.0 - 180.0).abs() < 2.000001)
                    }
                    (a, b) => assert_eq!(a, b),
                }
            }
            Vec::new()
        }
        Err(Refusal::Unsatisfied(unmet)) => {
            assert_eq!(palette, given);
            assert!(
                !unmet.is_empty() && unmet.iter().all(|each| !passes(given, &pairs[each.pair]))
            );
            assert!(unmet.windows(2).all(|two| two[0].pair < two[1].pair));
            for each in &unmet {
                assert!((each.contrast - contrast(given, &pairs[each.pair], weights)).abs() < 1e-9);
            }
            unmet
        }
        Err(other) => panic!("{other}"),
    }
}

pub fn without(pairs: &[Pair], unmet: &[Unmet]) -> Vec<Pair> {
    let kept = (0..pairs.len()).filter(|&at| unmet.iter().all(|each| each.pair != at));
    kept.map(|at| pairs[at].clone()).collect()
}
