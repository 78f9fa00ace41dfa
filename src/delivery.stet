// The programs in the files that a control has sent.
import ./job
import ./numbers { Number }
import ./program { Program }
import ./refusal { refusal }
import ./shelf { Filed, is_listed }
import ./tape { Found }

// Each copy of each number, in the order in which they came.
pub type Delivery = Map<Number, List<Filed>>

// Refuses a file that has anything but whole programs, since the rest would be left behind.
pub fn add(edit delivery: Delivery, name: Str, file: [u8]) {
  // No program is left out, and none that came before is dropped.
  claim if succeeds {
    tape.read(file, :transfer).has_only_programs(file)
      and every found in tape.read(file, :transfer).programs { is_listed(delivery, name, found) }
  }

  claim every other: Text {
    every found: Found {
      if is_listed(old delivery, other, found) { is_listed(delivery, other, found) }
    }
  }

  contents = tape.read(file, :transfer)
  if contents.odd_header() is some(line) { fail refusal(line.message(name)) }
  job.require_good_numbers(name, contents)
  if not contents.has_only_programs(file) { fail refusal("{name} has text outside any program") }
  if contents.programs.is_empty() { fail refusal("{name} has no program") }
  if not contents.is_closed {
    fail refusal("{name} has no closing %, so it may be cut short")
  }

  for found in contents.programs { shelf.list(edit delivery, Filed { file: name, found }) }
}
