// Whether an edit may go home.

pub type Answer = accept | decline

// Why an edit needs a yes. The message follows the program's number.
pub table Reason | message: Str {
  retitled       | "has a different title, and may be another program"
  shared         | "is a shared helper, and has been edited"
  refreshed      | "was refreshed, and this edit may undo that"
}

pub type Verdict = goes_home | stays | ask

pub table verdict(needs_yes: Bool, answer: Answer?) -> Verdict {
  _     | some(:decline) => :stays
  _     | some(:accept)  => :goes_home
  true  | none           => :ask
  false | none           => :goes_home
}
