// Works out what receiving a control's programs changes. Nothing here touches a file.
import ./consent { Answers }
import ./delivery { Delivery }
import ./lathe { Lathe, Write, file_name }
import ./ledger { Ledger }
import ./numbers { Number, label }
import ./program { Program }
import ./refusal { refusal }
import ./shelf { Filed }
import ./spelling
import ./tape

// A write, and whether the file that it replaces is set aside first.
pub data Update { write: Write, sets_aside: Bool }

// Each list is in order of number.
pub data Plan {
  updates: List<Update> = [],
  unchanged: List<Number> = [],
  passed_over: List<Number> = [],
}

// `lathe` is without the files that the delivery came in.
pub fn plan(lathe: Lathe, delivery: Delivery, answers: Answers) -> Plan {
  // Just the reserved and declined numbers are passed over, and nothing is written for them.
  claim if succeeds {
    every number, _ in delivery {
      result.passed_over.has(number) == is_passed_over(lathe, number, answers)
    }
  }

  claim if succeeds {
    every update in result.updates {
      delivery.has(update.write.number) and not is_passed_over(lathe, update.write.number, answers)
    }
  }

  // Any other program is written just as it came, unless the folder has it already.
  claim if succeeds {
    every number, _ in delivery {
      is_passed_over(lathe, number, answers)
        or (result.unchanged.has(number) and is_on_hand(lathe, delivery, number))
        or any update in result.updates { update.write.number == number }
    }
  }

  claim if succeeds {
    every update in result.updates {
      delivery.get(update.write.number) is some([first, ..])
        and is_fair(lathe, update, first.found.program, answers)
    }
  }

  // An unload goes by a number's own file, so it's no use if only another has the program.
  claim if succeeds {
    every number in result.unchanged {
      not (lathe.ledger.slots.has(number) or lathe.is_as_received(number))
        or (delivery.get(number) is some([first, ..])
          and is_in_own_file(lathe, number, first.found.program))
    }
  }

  // No version is dropped in favor of another.
  claim if succeeds {
    every number, copies in delivery {
      is_passed_over(lathe, number, answers) or are_the_same(copies)
    }
  }

  for number, _ in answers {
    if not delivery.has(number) {
      fail refusal("the files have no {label(number)} to accept or decline")
    }
  }

  reserved = lathe.ledger.reserved_numbers()
  numbers = delivery.keys().sorted()
  wanted = Set.of(numbers.filter(number => {
    not reserved.has(number) and answers.get(number) != :decline
  }))

  damaged = damaged_files(lathe, wanted)

  prove every number, _ in delivery {
    numbers.has(number) and wanted.has(number) == not is_passed_over(lathe, number, answers)
  }

  var made = Plan {}
  for at, number in numbers {
    invariant every done in made.passed_over { not wanted.has(done) }
    invariant every done in numbers[..at] { wanted.has(done) or made.passed_over.has(done) }
    invariant every done in numbers[..at] { not wanted.has(done) or are_the_same(delivery[done]) }
    invariant every done in numbers[..at] {
      not wanted.has(done)
        or made.unchanged.has(done)
        or any update in made.updates { update.write.number == done }
    }

    invariant every done in made.unchanged { is_on_hand(lathe, delivery, done) }

    if not wanted.has(number) {
      made.passed_over.push(number)
      continue
    }

    sent = only_version(number, delivery[number])
    others = other_holders(lathe, number, damaged)
    require_same_version(lathe, number, sent, others)
    if is_there_already(lathe, number, sent, others, damaged) {
      made.unchanged.push(number)
    } else {
      made.updates.push(update_for(lathe, number, sent, answers))
    }
  }

  made
}

spec fn is_passed_over(lathe: Lathe, number: Number, answers: Answers) -> Bool {
  lathe.ledger.is_reserved(number) or answers.get(number) == :decline
}

spec fn has_a_spelling_of(lathe: Lathe, number: Number, sent: Program) -> Bool {
  opaque
  lathe.transfer.programs.get(number) is some(copies)
    and any filed in copies { spelling.is_same(filed.found.program, sent) }
}

spec fn is_on_hand(lathe: Lathe, delivery: Delivery, number: Number) -> Bool {
  delivery.get(number) is some([first, ..])
    and has_a_spelling_of(lathe, number, first.found.program)
}

spec fn is_in_own_file(lathe: Lathe, number: Number, sent: Program) -> Bool {
  opaque
  lathe.transfer.files.get(file_name(number)) is some(file) and any found in file.tape.programs {
    found.program.number() == number and spelling.is_same(found.program, sent)
  }
}

spec fn are_the_same(copies: [Filed]) -> Bool {
  opaque
  every other in copies {
    spelling.is_same(copies[0].found.program, other.found.program)
  }
}

// Whether this writes just the program, loses nothing, and needs no yes that it hasn't got.
spec fn is_fair(lathe: Lathe, update: Update, sent: Program, answers: Answers) -> Bool {
  opaque
  write = update.write
  tape.holds_only(write.now, sent)
    and loses_nothing(lathe, write, update.sets_aside)
    and if lathe.ledger.slots.get(write.number) is some(slot) {
      answers.get(write.number) == :accept
        or (sent.title() == slot.loaded.title()
          and (not slot.is_refreshed or spelling.is_same(sent, slot.loaded)))
    }
}

// Only a file that a load or a receive wrote is replaced. It's set aside, unless it's as loaded.
spec fn loses_nothing(lathe: Lathe, write: Write, sets_aside: Bool) -> Bool {
  file = lathe.transfer.files.get(file_name(write.number)) else return write.was is none
  file.is_ordinary
    and write.was == some(file.bytes)
    and if lathe.ledger.slots.has(write.number) {
      sets_aside or lathe.file_condition(write.number) is :untouched
    } else {
      sets_aside
        and lathe.ledger.received.get(write.number) is some(written)
        and written.has(file.bytes)
    }
}

// The names of these numbers' damaged files. Each will be replaced, so nothing in it counts, even
// another number's program.
fn damaged_files(lathe: Lathe, numbers: Set<Number>) -> Set<Text> {
  damaged = numbers.keys().filter(number => {
    lathe.ledger.slots.has(number) and lathe.file_condition(number) is :damaged(_)
  })

  Set.of(damaged.map(number => file_name(number)))
}

fn only_version(number: Number, copies: [Filed]) -> Program {
  claim if succeeds {
    copies is [first, ..] and result == first.found.program and are_the_same(copies)
  }

  first = copies[0]
  for other in copies {
    if not spelling.is_same(first.found.program, other.found.program) {
      problem = "{label(number)} is in {first.file}, and again in {other.file} with a difference"
      fail refusal("{problem}. {how_to_pass_over(number)}")
    }
  }

  first.found.program
}

// Whether a load or a receive wrote this number's file, so that a receive may replace it.
fn is_ours(lathe: Lathe, number: Number) -> Bool {
  lathe.ledger.slots.has(number) or lathe.is_as_received(number)
}

// The files that have a program of this number, and that the receive will leave as they are.
fn other_holders(lathe: Lathe, number: Number, damaged: Set<Text>) -> List<Text> {
  holders = lathe.transfer.holders.get(number) else return []
  holders.filter(holder => {
    is_replaceable = damaged.has(holder) or (holder == file_name(number) and is_ours(lathe, number))
    not is_replaceable
  })
}

// Refuses if one of these files has another program of this number, or one that can't be read.
fn require_same_version(lathe: Lathe, number: Number, sent: Program, files: [Text]) {
  for file in files {
    if not holds_only_the_same(lathe, file, number, sent) {
      problem = "the transfer folder's {file} holds a different {label(number)}"
      fail refusal("{problem}. Move it away. {how_to_pass_over(number)}")
    }
  }
}

// An unload goes by a number's own file, so if that's ours, the other holders don't count.
fn is_there_already(
  lathe: Lathe,
  number: Number,
  sent: Program,
  others: [Text],
  damaged: Set<Text>,
) -> Bool {
  proved require every file in others { holds_only_the_same(lathe, file, number, sent) }
  claim if result { has_a_spelling_of(lathe, number, sent) }
  claim if result and is_ours(lathe, number) { is_in_own_file(lathe, number, sent) }

  if not is_ours(lathe, number) { return not others.is_empty() }
  own = file_name(number)
  not damaged.has(own) and holds_only_the_same(lathe, own, number, sent)
}

fn holds_only_the_same(lathe: Lathe, file: Str, number: Number, sent: Program) -> Bool {
  copies = lathe.transfer.programs.get(number) else return false
  copies.any(filed => filed.file == file)
    and copies.all(filed => filed.file != file or spelling.is_same(filed.found.program, sent))
}

fn update_for(lathe: Lathe, number: Number, sent: Program, answers: Answers) -> Update {
  claim if succeeds {
    result.write.number == number and is_fair(lathe, result, sent, answers)
  }

  name = file_name(number)
  if lathe.has_stand_in(number) {
    fail refusal("the transfer folder's {name} isn't an ordinary file. {how_to_pass_over(number)}")
  }

  was: List<u8>? = lathe.transfer.files.get(name)?.bytes
  has_file = was is not none
  if has_file and not is_ours(lathe, number) {
    problem = "the transfer folder's {name} is somebody else's, and would be replaced"
    fail refusal("{problem}. Move it away. {how_to_pass_over(number)}")
  }

  write = Write { number, was, now: tape.write(sent) }
  slot = lathe.ledger.slots.get(number) else return Update { write, sets_aside: has_file }

  reasons = consent.reasons_to_ask(slot, sent, is_shared: false)
  if not reasons.is_empty() and answers.get(number) != :accept {
    problem = reasons.map(reason => "{label(number)} {reason.message}").join(". ")
    fail refusal("{problem}: give --accept {label(number)} or --decline {label(number)}")
  }

  Update { write, sets_aside: lathe.file_condition(number) is :edited(_) | :damaged(_) }
}

// The ledgers to save before these updates and after them, if any is to the operator's own file.
pub fn ledgers_around(lathe: Lathe, updates: [Update]) -> (Ledger, Ledger)? {
  own = updates.filter(update => not lathe.ledger.slots.has(update.write.number))
  if own.is_empty() { return none }

  var before = copy lathe.ledger, after = copy lathe.ledger
  for update in own {
    write = update.write
    before.note_received(
      write.number,
      if write.was is some(was) { [was, write.now] } else { [write.now] },
    )
    after.note_received(write.number, [write.now])
  }

  (before, after)
}

fn how_to_pass_over(number: Number) -> Text { "To receive the rest, add --decline {label(number)}" }
