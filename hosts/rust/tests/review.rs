//! Runs the sample caller.
use std::process::{Command, Output};

fn run(arguments: &[&str]) -> Output {
    Command::new(env!("CARGO_BIN_EXE_review")).args(arguments).output().unwrap()
}

fn review(arguments: &[&str]) -> (Option<i32>, String) {
    let output = run(arguments);
    (output.status.code(), String::from_utf8(output.stdout).unwrap())
}

#[test]
fn it_prints_the_colors_that_changed() {
    let (code, printed) = review(&["page"]);
    assert_eq!(code, Some(0));
    assert!(printed.contains("byline: #a89f94ff -> #797065ff\n"));
    assert!(
        !printed.contains("page") && !printed.contains("brand") && !printed.contains("heading")
    );
}

#[test]
fn it_prints_the_pairs_that_could_not_be_satisfied() {
    let expected = "byline on page has 2.43 and needs 4.5: Impossible\n";
    assert_eq!(review(&["byline", "page"]), (Some(1), expected.into()));
}

#[test]
fn with_a_design_the_page_stays_cream() {
    assert!(review(&[]).1.contains("page: #fdf6ecff -> #fffdfaff\n"));
    let (code, printed) = review(&["--design"]);
    assert_eq!(code, Some(0));
    assert!(printed.contains("page: #fdf6ecff -> #fff9f0ff\n"));
}

#[test]
fn with_a_design_the_byline_cannot_close_in_on_a_locked_caption() {
    let byline = "byline on page has 2.43 and needs 4.5: Impossible\n";
    let caption = "caption on page has 3.71 and needs 4.5: Impossible\n";
    assert_eq!(review(&["caption"]), (Some(1), caption.into()));
    assert_eq!(review(&["--design", "caption"]), (Some(1), format!("{byline}{caption}")));
}

#[test]
fn it_says_when_no_color_has_a_name() {
    let Output { status, stdout, stderr } = run(&["nosuch"]);
    assert_eq!((status.code(), stdout), (Some(1), vec![]));
    assert!(String::from_utf8(stderr).unwrap().contains("no color is named nosuch"));
}
