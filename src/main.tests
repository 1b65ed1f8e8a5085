// The tests of the whole command are in scenes/, a file for each subject. They all start here,
// since only this file can name `main`.
import server/scenarios

pub fn with_program(scene: fn()) { scenarios.run(main, autostart: false, scene) }
