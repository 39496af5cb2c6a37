// The tests that run main are in commands/, by subject. Only this file can name main for them.
import server/scenarios

// Runs a scene on a simulated machine, where `run_command` runs the real main.
pub fn with_machine(scene: fn()) { scenarios.run(main, autostart: false, scene) }
