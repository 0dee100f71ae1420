//! Times the built library, to see that `max_steps` means what README.md says. Most times are
//! only compared with another from the same machine.
use std::sync::Mutex;
use std::time::Instant;
use stet_nudge::{repair_with_design, stet, Color, Design, Pair, Refusal, Spacing};
use stet_nudge::{RepairWithDesignFailure as Failure, DEFAULT_MAX_STEPS, WCAG_WEIGHTS};

/// Only one call is timed at once.
static CLOCK: Mutex<()> = Mutex::new(());

#[derive(Clone)]
struct Theme {
    palette: Vec<Color>,
    pairs: Vec<Pair>,
    design: Design,
}

struct Answer {
    seconds: f64,
    listed: Vec<usize>,
    distance: i32,
}

impl Theme {
    fn time(&self, max_steps: usize) -> Answer {
        let Theme { mut palette, pairs, design } = self.clone();
        let _alone = CLOCK.lock();
        let start = Instant::now();
        let result =
            repair_with_design(&mut palette, &pairs, &design, &WCAG_WEIGHTS, max_steps, 0.0);
        let seconds = start.elapsed().as_secs_f64();
        let listed = match result {
            Ok(_) => Vec::new(),
            Err(stet::Error::Failed(Failure::Refusal(Refusal::Unsatisfied(unmet)))) => {
                unmet.iter().map(|each| each.pair).collect()
            }
            Err(other) => panic!("{other}"),
        };

        // Every color here is a gray.
        let changes = palette.iter().zip(&self.palette).map(|(a, b)| a.red.abs_diff(b.red));
        Answer { seconds, listed, distance: changes.map(|it| 3 * i32::from(it).pow(2)).sum() }
    }
}

/// Other work on the machine can spoil a measurement, so it's taken up to three times.
fn assert_at_most(most: f64, what: &str, measure: impl Fn() -> f64) {
    let too_high: Vec<f64> = (0..3).map(|_| measure()).take_while(|&it| it > most).collect();
    assert!(too_high.len() < 3, "{what}: {too_high:.2?} is over {most}");
}

fn gray(value: u8, alpha: u8) -> Color {
    Color { red: value, green: value, blue: value, alpha, is_locked: false }
}

fn on(text: usize, background: usize, min_ratio: f64) -> Pair {
    Pair { text, backgrounds: vec![background], min_ratio }
}

/// Colors 0 to 8 can't all be 1.5 apart, but only trying them in every order would show it.
fn hostile_theme(size: usize) -> Theme {
    let pairs = (1..9).flat_map(|text| (0..text).map(move |other| on(text, other, 1.5))).collect();
    Theme { palette: vec![gray(128, 255); size], pairs, design: Design::with_defaults() }
}

#[test]
fn a_hostile_theme_takes_little_longer_when_it_is_linked_to_a_million_pairs_or_spacings() {
    let mut copies = hostile_theme(11);
    copies.pairs.extend(vec![on(9, 10, 1.0); 1_000_000]);

    let mut spaced = hostile_theme(11);
    spaced.palette[10] = gray(0, 255);
    spaced.design.spacings =
        vec![Spacing { first: vec![9], second: vec![10], min_ratio: 1.0 }; 1_000_000];

    let mut different = hostile_theme(2011);
    different.pairs.extend((0..1_000_000).map(|at| on(11 + at / 1000, 1011 + at % 1000, 1.0)));
    different.pairs.push(on(9, 11, 1.0));

    for (what, apart) in [("copies", copies), ("spacings", spaced), ("different pairs", different)]
    {
        let mut linked = apart.clone();
        linked.pairs.insert(36, on(0, 9, 1.0));
        assert_at_most(2.0, what, || {
            let Answer { seconds, listed, .. } = linked.time(DEFAULT_MAX_STEPS);
            assert!(!listed.is_empty() && listed.iter().all(|&pair| pair < 36));
            seconds / apart.time(DEFAULT_MAX_STEPS).seconds
        });
    }
}

/// Adds half a million constraints that pass as given, among `size` more colors, in a scattered
/// order. They're all linked to color 0.
fn weigh_down(theme: &mut Theme, size: usize, kind: &str) {
    let (first, half) = (theme.palette.len(), size / 2);
    theme.palette.extend((0..size).map(|at| gray(if at < half { 200 } else { 20 }, 255)));
    theme.pairs.push(on(0, first, 1.0));
    for at in 0..500_000 {
        let (light, dark) = (first + at % half, first + half + (at / half + 7 * at) % half);
        let min_ratio = 1.0 + at as f64 / 1e6;
        if kind == "spacings" {
            let spacing = Spacing { first: vec![light], second: vec![dark], min_ratio };
            theme.design.spacings.push(spacing);
            continue;
        }
        if kind == "kept sides" {
            theme.design.kept_sides.push(theme.pairs.len());
        }
        theme.pairs.push(on(light, dark, min_ratio));
    }
}

/// The steps may go on one long search, or on starting many that end at once.
#[test]
fn a_step_takes_about_as_long_however_many_pairs_and_spacings_there_are() {
    let max_steps = DEFAULT_MAX_STEPS / 4;
    let hopeless = (0..1000).map(|at| on(0, 1, 22.0 + f64::from(at))).collect();
    let searches =
        [("one", hostile_theme(9)), ("many", Theme { pairs: hopeless, ..hostile_theme(2) })];

    for (searches, small) in searches {
        for (size, kind) in [(2, "pairs"), (2000, "pairs"), (2000, "spacings"), (20, "kept sides")]
        {
            let mut large = small.clone();
            weigh_down(&mut large, size, kind);
            assert_at_most(3.0, &format!("{searches}, with {kind} on {size} colors"), || {
                let setup = large.time(0).seconds;
                (large.time(max_steps).seconds - setup) / hostile_theme(9).time(max_steps).seconds
            });
        }
    }
}

/// White text on white tints that are nested on a page. Each level is spaced from the one beneath.
fn stack(page: u8, tints: usize, tint_alpha: u8, text_alpha: u8, min_ratio: f64) -> Theme {
    let level = |top: usize| (0..=top).rev().collect();
    let spacings = (0..tints)
        .map(|at| Spacing { first: level(at + 1), second: level(at), min_ratio })
        .collect();
    Theme {
        palette: [
            vec![gray(page, 255)],
            vec![gray(255, tint_alpha); tints],
            vec![gray(255, text_alpha)],
        ]
        .concat(),
        pairs: vec![Pair { text: tints + 1, backgrounds: level(tints), min_ratio: 4.5 }],
        design: Design { spacings, ..Design::with_defaults() },
    }
}

#[test]
fn a_stack_that_only_needs_a_darker_page_is_soon_repaired_under_any_limit() {
    let theme = stack(0x12, 6, 10, 138, 1.05);
    for max_steps in [DEFAULT_MAX_STEPS, 20_000_000_000, 1 << 56] {
        assert_at_most(1.0, &format!("seconds with {max_steps} steps"), || {
            let answer = theme.time(max_steps);
            assert!(answer.listed.is_empty() && answer.distance <= 363);
            answer.seconds
        });
    }
}
