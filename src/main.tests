// The tests of the whole program are in scenes/. This lets them run main, which is private.
pub fn run_main() -> u8 { main() }
