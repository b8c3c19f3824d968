// The tests of whole commands are in scenes/, with a file for each subject. Only this one sees
// main.
import server/scenarios

// Runs a scene on a machine with an empty disk, where commands run the real main.
pub fn with_machine(scene: fn()) { scenarios.run(main, autostart: false, scene) }
