//! Reviews a sample blog theme, as the marketplace's service would. Any colors that are named as
//! arguments are locked along with the brand's. With `--design`, the repair keeps its design.
use std::{error::Error, process::ExitCode};
use stet_nudge::{repair, repair_with_design, stet, Color, Design, Limit, Pair, Refusal, Spacing};
use stet_nudge::{RepairWithDesignFailure as Failure, DEFAULT_MAX_STEPS, WCAG_WEIGHTS};

const COLORS: [(&str, u32); 9] = [
    ("page", 0xfdf6ecff),
    ("brand", 0xe8590cff),
    ("body", 0x4a4038ff),
    ("byline", 0xa89f94ff),
    ("link", 0x4dabf7ff),
    ("quote-tint", 0xe8590c1f),
    ("caption", 0x5c4a3ab3),
    ("button-label", 0x6b3410ff),
    ("heading", 0x2b8a3eff),
];

/// Each pair's text, its backgrounds with the nearest first, and the ratio that it needs.
const PAIRS: [(&str, &[&str], f64); 8] = [
    ("body", &["page"], 7.0),
    ("body", &["quote-tint", "page"], 7.0),
    ("byline", &["page"], 4.5),
    ("link", &["page"], 4.5),
    ("link", &["quote-tint", "page"], 4.5),
    ("caption", &["page"], 4.5),
    ("button-label", &["brand"], 4.5),
    ("heading", &["page"], 3.0),
];

fn position(name: &str) -> Result<usize, String> {
    COLORS.iter().position(|color| color.0 == name).ok_or(format!("no color is named {name}"))
}

fn positions(names: &[&str]) -> Result<Vec<usize>, String> {
    names.iter().map(|name| position(name)).collect()
}

/// The page stays cream, no text crosses its background, quotes stand out from the page, and the
/// byline stays fainter than captions.
fn design() -> Result<Design, String> {
    let spacing = |first, second, min_ratio| -> Result<Spacing, String> {
        Ok(Spacing { first: positions(first)?, second: positions(second)?, min_ratio })
    };
    Ok(Design {
        limits: vec![Limit { color: position("page")?, max_change: 4 }],
        kept_sides: (0..PAIRS.len()).collect(),
        spacings: vec![
            spacing(&["quote-tint", "page"], &["page"], 1.1)?,
            spacing(&["byline"], &["caption", "page"], 1.25)?,
        ],
    })
}

fn css(color: &Color) -> String {
    format!("#{:02x}{:02x}{:02x}{:02x}", color.red, color.green, color.blue, color.alpha)
}

fn main() -> Result<ExitCode, Box<dyn Error>> {
    let mut palette = COLORS.map(|(name, rgba)| {
        let [red, green, blue, alpha] = rgba.to_be_bytes();
        Color { red, green, blue, alpha, is_locked: name == "brand" }
    });
    let mut keeps_design = false;
    for argument in std::env::args().skip(1) {
        match argument.as_str() {
            "--design" => keeps_design = true,
            name => palette[position(name)?].is_locked = true,
        }
    }

    let mut pairs = Vec::new();
    for (text, backgrounds, min_ratio) in PAIRS {
        let backgrounds = positions(backgrounds)?;
        pairs.push(Pair { text: position(text)?, backgrounds, min_ratio });
    }

    let answer = if keeps_design {
        let (design, steps, headroom) = (design()?, DEFAULT_MAX_STEPS, 0.0);
        match repair_with_design(&mut palette, &pairs, &design, &WCAG_WEIGHTS, steps, headroom) {
            Err(stet::Error::Failed(Failure::Refusal(Refusal::Unsatisfied(unmet)))) => Err(unmet),
            other => Ok(other?),
        }
    } else {
        match repair(&mut palette, &pairs, &WCAG_WEIGHTS, DEFAULT_MAX_STEPS) {
            Err(stet::Error::Failed(Refusal::Unsatisfied(unmet))) => Err(unmet),
            other => Ok(other?),
        }
    };

    match answer {
        Ok(changed) => {
            for at in changed {
                let (name, given) = COLORS[at];
                println!("{name}: #{given:08x} -> {}", css(&palette[at]));
            }
            Ok(ExitCode::SUCCESS)
        }
        Err(unmet) => {
            for each in unmet {
                let (text, backgrounds, needed) = PAIRS[each.pair];
                let behind = backgrounds.join(" on ");
                println!(
                    "{text} on {behind} has {:.2} and needs {needed}: {:?}",
                    each.contrast, each.reason
                );
            }
            Ok(ExitCode::FAILURE)
        }
    }
}
