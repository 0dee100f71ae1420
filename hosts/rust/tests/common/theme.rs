//! The arguments of a call, and the one place that makes it.
use super::formulas::contrast;
use stet_nudge::{repair, repair_with_design, stet, Color, Design, Pair, Refusal, Unmet, Weights};
use stet_nudge::{RepairWithDesignFailure as Failure, WCAG_WEIGHTS};

#[derive(Clone)]
pub struct Theme {
    pub palette: Vec<Color>,
    pub pairs: Vec<Pair>,
    pub design: Design,
    pub weights: Weights,
    pub headroom: f64,
}

/// Which of the library's two functions to call.
#[derive(Clone, Copy)]
pub enum Call {
    Repair,
    RepairWithDesign,
}

#[derive(Debug, PartialEq)]
pub struct Answer {
    /// The palette that the caller is left with.
    pub palette: Vec<Color>,
    /// This is empty if the theme was refused.
    pub changed: Vec<usize>,
    /// This is empty if it wasn't.
    pub unmet: Vec<Unmet>,
}

impl Answer {
    /// The positions of the listed pairs.
    pub fn listed(&self) -> Vec<usize> {
        self.unmet.iter().map(|each| each.pair).collect()
    }
}

impl Theme {
    /// Starts with WCAG's weights, an empty design and no headroom.
    pub fn new(palette: Vec<Color>, pairs: Vec<Pair>) -> Theme {
        let design = Design::with_defaults();
        Theme { palette, pairs, design, weights: *WCAG_WEIGHTS, headroom: 0.0 }
    }

    /// Calls the library on a copy of the palette, and panics if the theme is malformed.
    pub fn answer(&self, call: Call, max_steps: usize) -> Answer {
        let Theme { pairs, design, weights, headroom, .. } = self;
        let mut palette = self.palette.clone();
        let result = match call {
            Call::Repair => {
                assert!(*design == Design::with_defaults() && *headroom == 0.0);
                repair(&mut palette, pairs, weights, max_steps).map_err(|error| match error {
                    stet::Error::Failed(refusal) => refusal,
                    other => panic!("{other}"),
                })
            }
            Call::RepairWithDesign => {
                repair_with_design(&mut palette, pairs, design, weights, max_steps, *headroom)
                    .map_err(|error| match error {
                        stet::Error::Failed(Failure::Refusal(refusal)) => refusal,
                        other => panic!("{other}"),
                    })
            }
        };
        match result {
            Ok(changed) => Answer { palette, changed, unmet: Vec::new() },
            Err(Refusal::Unsatisfied(unmet)) => {
                assert!(!unmet.is_empty());
                Answer { palette, changed: Vec::new(), unmet }
            }
            Err(other) => panic!("{other}"),
        }
    }

    /// Moves the headroom into the pairs' ratios. One that passes needs no more than it has.
    pub fn raised(&self) -> Theme {
        let mut pairs = self.pairs.clone();
        for pair in &mut pairs {
            let had = contrast(&self.palette, pair, &self.weights);
            let roomy = pair.min_ratio + self.headroom;
            pair.min_ratio = if had >= pair.min_ratio { roomy.min(had) } else { roomy };
        }
        Theme { pairs, headroom: 0.0, ..self.clone() }
    }

    /// Drops the listed pairs. That moves the others, so the design mustn't have kept sides.
    pub fn without(&self, unmet: &[Unmet]) -> Theme {
        assert!(self.design.kept_sides.is_empty());
        let kept = (0..self.pairs.len()).filter(|&at| unmet.iter().all(|each| each.pair != at));
        Theme { pairs: kept.map(|at| self.pairs[at].clone()).collect(), ..self.clone() }
    }
}
