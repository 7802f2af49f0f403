use std::process::Command;

#[test]
fn the_demo_shows_a_day_that_the_weather_and_a_shift_cut_short() {
    let output = Command::new(env!("CARGO_BIN_EXE_operator")).output().unwrap();
    assert!(output.status.success());
    assert_eq!(String::from_utf8(output.stdout).unwrap(), include_str!("demo.txt"));
}
