//! Runs the sample caller.
use std::process::Command;

fn review(locked: &[&str]) -> (Option<i32>, String) {
    let output = Command::new(env!("CARGO_BIN_EXE_review")).args(locked).output().unwrap();
    (output.status.code(), String::from_utf8(output.stdout).unwrap())
}

#[test]
fn it_prints_the_colors_that_changed() {
    let (code, printed) = review(&["page"]);
    assert_eq!(code, Some(0));
    assert!(printed.contains("byline: #a89f94ff -> #797065ff\n"));
    assert!(
        !printed.contains("page") && !printed.contains("brand") && !printed.contains("heading")
    );
}

#[test]
fn it_prints_the_pairs_that_could_not_be_satisfied() {
    let expected = "byline on page has 2.43 and needs 4.5: Impossible\n";
    assert_eq!(review(&["byline", "page"]), (Some(1), expected.into()));
}
