// The programs in the files that a control has sent.
import ./numbers { Number }
import ./program { Program }
import ./refusal { refusal }
import ./shelf { Filed }
import ./tape { Tape }

// Each copy of each number, in the order in which they came.
pub type Delivery = Map<Number, List<Filed>>

// Refuses a file that has anything but whole programs, since the rest would be left behind.
pub fn add(edit delivery: Delivery, name: Str, file: [u8]) {
  contents = tape.read(file, :transfer)
  if contents.bad_header_line is some(line) {
    fail refusal("{name}, line {line}: the program's number isn't from 1 to 9999")
  }

  if not contents.has_only_programs(file) { fail refusal("{name} has text outside any program") }
  if contents.programs.is_empty() { fail refusal("{name} has no program") }
  if not contents.is_closed {
    fail refusal("{name} has no closing %, so it may be cut short")
  }

  for found in contents.programs {
    delivery.get_or_insert(found.program.number(), []).push(Filed { file: name, found })
  }
}
