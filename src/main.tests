// The tests that run the whole command are in command/, with a file for each subject. They share
// harness.tests, which runs it, weekends.tests, which builds its input, and expected.tests.
import server/scenarios
import ./command/harness { damaged, example }

// Runs the scene on a simulated machine that has the real main, and this as its weekend.json.
pub fn with_weekend_file(source: [u8], scene: fn()) {
  scenarios.run(main, autostart: false, files: [("weekend.json", source)], scene)
}

test "a damaged weekend file is refused or staffed" (position: u16, new_byte: u8?) {
  plan = weekend.parse(damaged(example, position, new_byte)) catch Invalid(_) { return }
  with Book = Ledger.new() {
    final_slate = Desk.open(Slate.new(plan)).close()
    expect report.write(final_slate, Book.copy_history().offers).starts_with("SLATE (0 of")
  }
}
