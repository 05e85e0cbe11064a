// What the command has to answer, for the weekends that several subjects share.
import server/scenarios { CommandResult }

// Returns the result of a sitting in which `derby` is offered to nobody, for these reasons.
pub fn unfilled(reasons: Str, skipped: Str? = none) -> CommandResult {
  CommandResult {
    exit_code: if skipped is none { 0 } else { 1 },
    stderr: if skipped is some(message) { "slate: {message}\n" } else { "" },
    stdout: """
      SLATE (0 of 1 match)

      UNFILLED (1)
      Y1, Rovers A v Rovers B, Sat 2027-01-09 09:00 to 10:00, Mill Park
        referee: open, as nobody is free ({reasons})

      OFFERS (0)
      #  official  match  role  offered  ended  outcome

      """,
  }
}
