// The tests that run the whole command are in command/, with a file for each subject. They share
// harness.tests, which runs it, weekends.tests, which builds its input, and expected.tests.
import server/scenarios

// Runs the scene on a simulated machine that has the real main, and this as its weekend.json.
pub fn with_weekend_file(source: [u8], scene: fn()) {
  scenarios.run(main, autostart: false, files: [("weekend.json", source)], scene)
}
