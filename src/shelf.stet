// The programs in one folder, which is a job's or the transfer folder. A program is known by the
// number in its text, whatever its file is called.
import ./numbers { Number }
import ./tape { Found, Place, Tape }
import ./traces { Traces }

// A link, a folder or a pipe isn't ordinary. It has a name, and no bytes.
pub data File { bytes: List<u8>, tape: Tape, traces: Traces, is_ordinary: Bool }

pub spec fn File.has_call_to(self, callee: Number) -> Bool {
  opaque
  @traces.calls.has(callee) or any found in @tape.programs { found.program.has_call_to(callee) }
}

pub fn File.calls(self) -> List<Number> {
  claim every callee: Number { result.has(callee) == @has_call_to(callee) }

  var callees = @traces.calls.keys()
  for found in @tape.programs { callees.extend(found.program.calls()) }
  callees
}

pub fn File.has_computed_call(self) -> Bool {
  @traces.has_computed_call or @tape.programs.any(found => found.has_computed_call)
}

// The programs that the file seems to hold, and that weren't read.
pub fn File.passed_over(self) -> List<Number> {
  numbers_read = Set.of(@tape.programs.map(found => found.program.number()))
  @traces.headers.difference(numbers_read).keys()
}

// A program, and the name of the file that it's in.
pub data Filed { file: Text, found: Found }

pub type Shelf {
  place: Place,
  pub readonly files: Map<Text, File> = Map(),
  pub readonly programs: Map<Number, List<Filed>> = Map(),
  // The names of the files that have each number, whether its program was read or passed over.
  pub readonly holders: Map<Number, List<Text>> = Map(),
}
  claim every _, file in @files { file.tape.is_read_from(file.bytes) }
  // `programs` lists all that the files hold, and nothing else.
  claim every name, file in @files {
    every found in file.tape.programs { is_listed(@programs, name, found) }
  }
  claim every number, copies in @programs {
    every filed in copies {
      filed.found.program.number() == number
        and @files.get(filed.file) is some(file)
        and file.tape.programs.has(filed.found)
    }
  }

pub spec fn is_listed(programs: Map<Number, List<Filed>>, name: Str, found: Found) -> Bool {
  programs.get(found.program.number()) is some(copies)
    and any filed in copies { filed.file == name and filed.found == found }
}

pub fn Shelf.new(place: Place) -> Shelf { Shelf { place } }

// `bytes` is empty for something that has a name and can't hold programs, such as a folder.
pub fn Shelf.add(edit self, name: Str, take bytes: List<u8>, is_ordinary: Bool = true) {
  require not @files.has(name)
  claim @files.get(name) is some(file) and file.bytes == old bytes
  claim every other: Text {
    other == name or @files.get(other) == (old @files).get(other)
  }

  contents = tape.read(bytes, @place)
  for at, found in contents.programs {
    invariant every done in contents.programs[..at] { is_listed(@programs, name, done) }
    invariant every other, file in @files {
      every earlier in file.tape.programs { is_listed(@programs, other, earlier) }
    }

    invariant every number, copies in @programs {
      every filed in copies {
        filed.found.program.number() == number
          and if filed.file == name {
            contents.programs.has(filed.found)
          } else {
            @files.get(filed.file) is some(file) and file.tape.programs.has(filed.found)
          }
      }
    }

    list(edit @programs, Filed { file: name, found })
  }

  file = File { bytes, tape: contents, traces: traces.of(bytes), is_ordinary }
  for number in file.tape.programs.map(found => found.program.number()) + file.passed_over() {
    @holders.get_or_insert(number, []).push(name)
  }

  @files[name] = file
}

pub fn list(edit programs: Map<Number, List<Filed>>, take filed: Filed) {
  claim is_listed(programs, old filed.file, old filed.found)
  claim every name: Text {
    every found: Found {
      if is_listed(old programs, name, found) { is_listed(programs, name, found) }
    }
  }

  programs.get_or_insert(filed.found.program.number(), []).push(filed)
}

pub spec fn Shelf.has_just_one(self, number: Number) -> Bool {
  opaque
  @programs.get(number) is some([_])
}

// Hidden files, and the copies that editors leave behind, aren't looked at.
pub fn is_ignored(name: Str) -> Bool {
  name.starts_with(".") or name.ends_with("~") or name.lower_ascii().ends_with(".bak")
}

// Whether a new program with this number would replace no file, and catch no call.
pub spec fn Shelf.is_free(self, number: Number) -> Bool {
  opaque
  not @files.has(numbers.label(number)) and every _, file in @files {
    not file.has_call_to(number)
      and not file.traces.headers.has(number)
      and every found in file.tape.programs { found.program.number() != number }
  }
}

// The numbers that a new program mustn't have here. That includes any that's only called, or the
// call would begin to reach the new program, and any that a file is named for.
pub fn Shelf.taken(self) -> Set<Number> {
  claim every number: Number { result.has(number) or @is_free(number) }

  prove every number: Number { numbers.parse(numbers.label(number).cut('.').0) == number } by {
    numbers.label_reads_back(number)
  }

  var taken = Set.of(@programs.keys())
  for name, file in @files {
    invariant every number, _ in @programs { taken.has(number) }
    invariant every done, done_file in @files {
      _rest.has(done) or every number: Number {
        taken.has(number)
          or (done != numbers.label(number)
            and not done_file.has_call_to(number)
            and not done_file.traces.headers.has(number))
      }
    }

    if numbers.parse(name.cut('.').0) is some(number) { taken.add(number) }
    taken.extend(file.calls())
    taken.add_all(file.traces.headers)
  }

  taken
}
