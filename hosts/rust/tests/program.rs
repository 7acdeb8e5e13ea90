//! Runs the built reporting tool.

use std::process::Command;

#[test]
fn it_prints_the_report_on_the_lander() {
    let output = Command::new(env!("CARGO_BIN_EXE_board_report")).output().unwrap();
    assert!(output.status.success());
    assert_eq!(String::from_utf8(output.stdout).unwrap(), include_str!("lander.txt"));
}
