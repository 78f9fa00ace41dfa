// The programs in one folder, which is a job's or the transfer folder. A program is known by the
// number in its text, whatever its file is called.
import ./numbers { Number }
import ./tape { Found, Tape }

pub data File { bytes: List<u8>, tape: Tape }

pub spec fn File.has_call_to(self, callee: Number) -> Bool {
  opaque
  any found in @tape.programs { found.program.has_call_to(callee) }
}

pub fn File.calls(self) -> List<Number> {
  claim every callee: Number { result.has(callee) == @has_call_to(callee) }

  var callees = List<Number>()
  for at, found in @tape.programs {
    invariant every callee: Number {
      callees.has(callee) == any done in @tape.programs[..at] { done.program.has_call_to(callee) }
    }

    callees.extend(found.program.calls())
  }

  callees
}

// A program, and the name of the file that it's in.
pub data Filed { file: Text, found: Found }

pub type Shelf {
  pub readonly files: Map<Text, File> = Map(),
  pub readonly programs: Map<Number, List<Filed>> = Map(),
}

pub fn Shelf.new() -> Shelf { Shelf {} }

// `bytes` is empty for something that has a name and can't hold programs, such as a folder.
pub fn Shelf.add(edit self, name: Str, take bytes: List<u8>) {
  contents = tape.read(bytes)
  for found in contents.programs {
    @programs.get_or_insert(found.program.number(), []).push(Filed { file: name, found })
  }

  @files[name] = File { bytes, tape: contents }
}

// Hidden files, and the copies that editors leave behind, aren't looked at.
pub fn is_ignored(name: Str) -> Bool {
  name.starts_with(".") or name.ends_with("~") or name.lower_ascii().ends_with(".bak")
}

// The numbers that a new program mustn't have here. That includes any that's only called, or the
// call would begin to reach the new program, and any that a file is named for.
pub fn Shelf.taken(self) -> Set<Number> {
  var taken = Set.of(@programs.keys())
  for name, file in @files {
    if numbers.parse(name.cut('.').0) is some(number) { taken.add(number) }
    taken.extend(file.calls())
  }

  taken
}
