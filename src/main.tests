// Runs the real server on a simulated network, disk and clock. The scenes that use this are in
// src/scenes/, with a file for each subject.
import server/scenarios
import ./scene

pub fn with_server(scenario: fn()) {
  scenarios.run(main, settings: scene.owner_settings, scenario)
}
