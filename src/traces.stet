// What a file may hold, going by each line alone. The reader in tape.stet has to be sure, since
// what it finds is renumbered. This errs the other way, since what it finds is only left alone.
import ./headers
import ./lines
import ./numbers { Number }
import ./tape

pub data Traces {
  headers: Set<Number> = Set(),
  calls: Set<Number> = Set(),
  has_computed_call: Bool = false,
}

pub fn of(file: [u8]) -> Traces {
  var found = Traces {}
  if tape.is_binary(file) { return found }
  for line in file.split_in(tape.line_break) {
    found.headers.extend(headers.possible_numbers(line))
    for callee in lines.possible_calls(line) {
      match callee {
        :numbered(number) => found.calls.add(number)
        :computed => found.has_computed_call = true
      }
    }
  }

  found
}
