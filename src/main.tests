// The tests of the whole program are in scenes/, with a file for each subject. They run the real
// main on a simulated machine.
import server/scenarios

pub fn on_new_machine(scene: fn()) { scenarios.run(main, autostart: false, scene) }
