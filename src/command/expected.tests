// What the command has to answer, for the weekends that several subjects share.
import server/scenarios { CommandResult, read_file, run_command }
import ./harness { sitting, slate_in }

// Returns the result of a sitting in which `derby` is offered to nobody, for these reasons.
pub fn unfilled(reasons: Str, skipped: Str? = none) -> CommandResult {
  CommandResult {
    exit_code: if skipped is none { 0 } else { 1 },
    stderr: if skipped is some(message) { "slate: {message}\n" } else { "" },
    stdout: """
      SLATE (0 of 1 match)

      UNFILLED (1)
      Y1, Rovers A v Rovers B, Sat 2027-01-09 09:00 to 10:00, Mill Park
        referee: open, as nobody is free ({reasons})

      OFFERS (0)
      #  official  match  role  offered  ended  outcome

      """,
  }
}

// Returns the end of the report for `with_bo_booked`, if his two offers have these outcomes.
pub fn bo_offers(first: Str = "accepted", second: Str = "accepted") -> Text {
  """
    OFFERS (2)
    #  official  match  role     offered               ended                 outcome
    1  Bo        Y1     referee  2027-01-04T18:00:00Z  2027-01-04T19:00:00Z  {first}
    2  Bo        Y2     referee  2027-01-04T18:00:00Z  2027-01-04T19:01:00Z  {second}

    """
}

// Returns the report if Bo still has both of his matches, and they're between these teams.
pub fn both_staffed(first: Str, second: Str = "Town A v Town B") -> Text {
  """
    SLATE (2 of 2 matches)
    Y1, {first}, Sat 2027-01-09 09:00 to 10:00, Mill Park
      referee: Bo
    Y2, {second}, Sat 2027-01-09 10:30 to 11:30, Mill Park
      referee: Bo

    UNFILLED (0)

    {bo_offers()}
    """
}

pub fn expect_skipped(line: Str, complaint: Str) {
  before = sitting([])
  log = read_file("w/offers.json")
  result = sitting([line])
  expect result.exit_code == 1 and result.stdout == before.stdout
  expect result.stderr.starts_with("slate: line 1: ") and result.stderr.contains(complaint)
  expect read_file("w/offers.json") == log
}

pub fn expect_skipped_or_kept(input: [u8]) {
  result = run_command("weekend.json w", input: input)
  complaints = result.stderr.lines().filter(it => not it.contains(": ignored, as "))
  expect result.exit_code == if complaints.is_empty() { 0 } else { 1 }

  again = sitting([])
  expect again.exit_code == 0 and slate_in(again.stdout) == slate_in(result.stdout)
}
