// Which edits need the operator's yes, before a receive lets them in or an unload takes them home.
import ./ledger { Slot }
import ./numbers { Number }
import ./program { Program }
import ./spelling

pub type Answer = accept | decline

// The operator's answers, by number on the lathe.
pub type Answers = Map<Number, Answer>

// Why an edit needs a yes. The message follows the program's number.
pub table Reason | message: Str {
  retitled       | "has a different title, and may be another program"
  shared         | "is a shared helper, and has been edited"
  refreshed      | "was refreshed, and this edit may undo that"
}

// Every reason that this version of a slot's program needs a yes, with the gravest first. Sharing
// only matters when an edit goes home, so the caller says whether it counts.
pub fn reasons_to_ask(slot: Slot, now: Program, is_shared: Bool) -> List<Reason> {
  var reasons = List<Reason>()

  // Numbers are reused, so a new title may mean that another program was sent back by mistake.
  if now.title() != slot.loaded.title() { reasons.push(:retitled) }
  if is_shared { reasons.push(:shared) }
  if slot.is_refreshed and not spelling.is_same(now, slot.loaded) { reasons.push(:refreshed) }
  reasons
}
