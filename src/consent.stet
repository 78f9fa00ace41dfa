// Whether an edit may go home.

pub type Answer = accept | decline

pub type Verdict = goes_home | stays | ask

pub table verdict(needs_yes: Bool, answer: Answer?) -> Verdict {
  _     | some(:decline) => :stays
  _     | some(:accept)  => :goes_home
  true  | none           => :ask
  false | none           => :goes_home
}
