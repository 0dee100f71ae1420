//! Judges the library's answers by the formulas in formulas.rs.
use super::formulas::{contrast, hue, is_shift, keeps, largest_change, sides};
use super::theme::{Answer, Call, Theme};
use stet_nudge::{Color, Pair, Spacing, DEFAULT_MAX_STEPS};

impl Theme {
    /// Returns the answer at the default steps, and checks every promise.
    pub fn checked(&self, call: Call) -> Answer {
        let answer = self.answer(call, DEFAULT_MAX_STEPS);
        if answer.unmet.is_empty() {
            check_repair(&self.raised(), &answer);
        } else {
            check_refusal(self, &answer);
        }
        check_design(self, &answer.palette);
        answer
    }
}

fn check_repair(theme: &Theme, Answer { palette, changed, .. }: &Answer) {
    let given = &theme.palette;
    let all_pass = |palette| theme.pairs.iter().all(|pair| passes(theme, palette, pair));
    assert!(all_pass(palette));
    assert_eq!(changed.is_empty(), all_pass(given));
    assert!(changed.iter().copied().eq((0..given.len()).filter(|&at| palette[at] != given[at])));
    for (old, new) in given.iter().zip(palette) {
        assert!(!old.is_locked || old == new);
        assert_eq!((old.alpha, old.is_locked), (new.alpha, new.is_locked));
        assert!(is_shift(old, new));
        match (hue(old), hue(new)) {
            (Some(a), Some(b)) => assert!(((a - b + 540.0) % 360.0 - 180.0).abs() < 2.000001),
            (a, b) => assert_eq!(a, b),
        }
    }
}

fn check_refusal(theme: &Theme, Answer { palette, unmet, .. }: &Answer) {
    assert_eq!(*palette, theme.palette);
    assert!(unmet.windows(2).all(|two| two[0].pair < two[1].pair));
    for each in unmet {
        let pair = &theme.pairs[each.pair];
        assert!(!passes(theme, palette, pair));
        assert!((each.contrast - contrast(palette, pair, &theme.weights)).abs() < 1e-9);
    }
}

fn check_design(theme: &Theme, palette: &[Color]) {
    let Theme { palette: given, pairs, design, weights, .. } = theme;
    let is_kept = |spacing: &Spacing| keeps(palette, given, spacing, weights);
    assert!(design.spacings.iter().all(is_kept));
    assert!(design.kept_sides.iter().all(|&at| is_kept(&sides(&pairs[at]))));
    for limit in &design.limits {
        assert!(largest_change(&palette[limit.color], &given[limit.color]) <= limit.max_change);
    }
}

fn passes(theme: &Theme, palette: &[Color], pair: &Pair) -> bool {
    contrast(palette, pair, &theme.weights) >= pair.min_ratio
}
