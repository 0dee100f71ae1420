//! Times the built library, to see that `max_steps` means what README.md says. Most times are
//! only compared with another from the same machine.
pub mod common;

use common::theme::{Answer, Call::RepairWithDesign, Theme};
use common::{formulas::distance, generators::*};
use std::sync::Mutex;
use std::time::Instant;
use stet_nudge::{Spacing, DEFAULT_MAX_STEPS};

/// Only one call is timed at once. Cargo runs the other files' tests before or after these.
static CLOCK: Mutex<()> = Mutex::new(());

/// Returns the answer, and how many seconds it took.
fn timed(theme: &Theme, max_steps: usize) -> (Answer, f64) {
    let _alone = CLOCK.lock();
    let start = Instant::now();
    let answer = theme.answer(RepairWithDesign, max_steps);
    (answer, start.elapsed().as_secs_f64())
}

fn seconds(theme: &Theme, max_steps: usize) -> f64 {
    timed(theme, max_steps).1
}

/// Other work on the machine can spoil a measurement, so it's taken up to three times.
fn assert_at_most(most: f64, what: &str, measure: impl Fn() -> f64) {
    let too_high: Vec<f64> = (0..3).map(|_| measure()).take_while(|&it| it > most).collect();
    assert!(too_high.len() < 3, "{what}: {too_high:.2?} is over {most}");
}

/// A hostile theme of colors 0 to 8, which has 36 pairs, and then more grays that are in none.
fn padded_hostile_theme(size: usize) -> Theme {
    Theme { palette: vec![gray(128, 255); size], ..hostile_theme(9, 1.5) }
}

#[test]
fn a_hostile_theme_takes_little_longer_when_it_is_linked_to_a_million_pairs_or_spacings() {
    let mut copies = padded_hostile_theme(11);
    copies.pairs.extend(vec![on(9, 10, 1.0); 1_000_000]);

    let mut spaced = padded_hostile_theme(11);
    spaced.palette[10] = gray(0, 255);
    spaced.design.spacings =
        vec![Spacing { first: vec![9], second: vec![10], min_ratio: 1.0 }; 1_000_000];

    let mut different = padded_hostile_theme(2011);
    different.pairs.extend((0..1_000_000).map(|at| on(11 + at / 1000, 1011 + at % 1000, 1.0)));
    different.pairs.push(on(9, 11, 1.0));

    for (what, apart) in [("copies", copies), ("spacings", spaced), ("different pairs", different)]
    {
        let mut linked = apart.clone();
        linked.pairs.insert(36, on(0, 9, 1.0));
        assert_at_most(2.0, what, || {
            let (answer, taken) = timed(&linked, DEFAULT_MAX_STEPS);
            let listed = answer.listed();
            assert!(!listed.is_empty() && listed.iter().all(|&pair| pair < 36));
            taken / seconds(&apart, DEFAULT_MAX_STEPS)
        });
    }
}

/// Adds half a million constraints that pass as given, among `size` more colors, in a scattered
/// order. They're all linked to color 0.
fn weigh_down(theme: &mut Theme, size: usize, kind: &str) {
    let (first, half) = (theme.palette.len(), size / 2);
    theme.palette.extend((0..size).map(|at| gray(if at < half { 200 } else { 20 }, 255)));
    theme.pairs.push(on(0, first, 1.0));
    for at in 0..500_000 {
        let (light, dark) = (first + at % half, first + half + (at / half + 7 * at) % half);
        let min_ratio = 1.0 + at as f64 / 1e6;
        if kind == "spacings" {
            let spacing = Spacing { first: vec![light], second: vec![dark], min_ratio };
            theme.design.spacings.push(spacing);
            continue;
        }
        if kind == "kept sides" {
            theme.design.kept_sides.push(theme.pairs.len());
        }
        theme.pairs.push(on(light, dark, min_ratio));
    }
}

/// The steps may go on one long search, or on starting many that end at once.
#[test]
fn a_step_takes_about_as_long_however_many_pairs_and_spacings_there_are() {
    let max_steps = DEFAULT_MAX_STEPS / 4;
    let hopeless = (0..1000).map(|at| on(0, 1, 22.0 + f64::from(at))).collect();
    let hostile = hostile_theme(9, 1.5);
    let searches = [("one", &hostile), ("many", &Theme::new(vec![gray(128, 255); 2], hopeless))];

    for (searches, small) in searches {
        for (size, kind) in [(2, "pairs"), (2000, "pairs"), (2000, "spacings"), (20, "kept sides")]
        {
            let mut large = small.clone();
            weigh_down(&mut large, size, kind);
            assert_at_most(3.0, &format!("{searches}, with {kind} on {size} colors"), || {
                let setup = seconds(&large, 0);
                (seconds(&large, max_steps) - setup) / seconds(&hostile, max_steps)
            });
        }
    }
}

#[test]
fn a_stack_that_only_needs_a_darker_page_is_soon_repaired_under_any_limit() {
    let theme =
        stack([&[gray(0x12, 255)], &[gray(255, 10); 6][..], &[gray(255, 138)]].concat(), 1.05);
    for max_steps in [DEFAULT_MAX_STEPS, 20_000_000_000, 1 << 56] {
        assert_at_most(1.0, &format!("seconds with {max_steps} steps"), || {
            let (answer, taken) = timed(&theme, max_steps);
            assert!(answer.unmet.is_empty() && distance(&answer.palette, &theme.palette) <= 363.0);
            taken
        });
    }
}

#[test]
fn a_theme_that_a_million_steps_repair_is_soon_repaired_under_any_larger_limit() {
    let mut easy = 0;
    for seed in 0..400 {
        let mut random = Random(seed);
        let theme = if seed % 4 == 0 {
            gray_stack(&mut random, 3 + seed as usize / 4 % 5)
        } else {
            let (theme, readable) = spoiled_stack(&mut random);
            Theme { design: design_around(&mut random, &theme, &readable), ..theme }
        };
        if !timed(&theme, 1_000_000).0.unmet.is_empty() {
            continue;
        }

        easy += 1;
        for max_steps in [4_000_000_000, 1 << 56] {
            let (answer, taken) = timed(&theme, max_steps);
            assert_eq!(answer.unmet, [], "seed {seed}");
            assert!(taken < 2.0, "seed {seed} with {max_steps} steps");
        }
    }
    assert!(easy > 300);
}
