// The two ways to run the real main. The tests of the whole program are in tests/, by subject.
import server/scenarios

// Runs a scene, whose commands run the real main on a simulated machine.
pub fn with_empty_disk(scene: fn()) { scenarios.run(main, autostart: false, scene) }

// Runs main once, on the fakes that a test provides, and returns its exit code.
pub fn run_main() -> u8 { main() }
