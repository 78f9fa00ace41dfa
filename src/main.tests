// The tests that run the real main on a simulated machine are in end_to_end/. It has a file for
// each command, days.tests and sessions.tests for several in turn, and shop.tests for their
// helpers.
import server/scenarios

pub fn on_an_empty_machine(scene: fn()) { scenarios.run(main, autostart: false, scene) }
