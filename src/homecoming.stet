// Turns edits at the lathe into new contents for a job's files, under the job's own numbers.
import ./job
import ./lathe { Lathe }
import ./ledger { Member }
import ./numbers { Number, label }
import ./program { Program, Renumbering, is_renumbered }
import ./refusal { refusal }
import ./shelf { Filed, Shelf }
import ./tape { Found }
import ./unloading { how_to_decline }

// `was` is none for a new file.
pub data HomeFile { name: Text, was: List<u8>?, now: List<u8> }

// A program that goes home: its number on the lathe, and its number and file in the job.
pub data Homecoming { files: List<HomeFile>, arrivals: List<Member> }

pub fn plan(lathe: Lathe, name: Str, home: Shelf, edits: [Member]) -> Homecoming {
  home_numbers: Renumbering = Map.of(lathe.ledger.jobs[name], member => (member.slot, member.home))
  reserved = lathe.ledger.reserved_numbers()
  var replacements = Map<Text, List<(Found, Program)>>(), arrivals = List<Member>()

  // Helpers go first, so that an unload that's cut short leaves no call without its program.
  for member in reverse edits {
    edited = on_lathe(lathe, member.slot)
    for callee in edited.calls() {
      if home_numbers.get(callee) is some(number) {
        _ = job.only_program(name, home, number)
      } else if not reserved.has(callee) or home.programs.has(callee) {
        fail refusal("the lathe's {label(member.slot)} calls {label(callee)}, which isn't {name}'s")
      }
    }

    Filed { file, found } = job.only_program(name, home, member.home)

    // The second is how an unload that was cut short has left it.
    if not is_renumbered(lathe.ledger.slots[member.slot].loaded, found.program, home_numbers)
        and not is_renumbered(edited, found.program, home_numbers) {
      changed = "{name}/{file} and the lathe's {label(member.slot)} have both been edited"
      fail refusal("{changed}. {how_to_decline(member.slot)}")
    }

    arriving = edited.renumbered(home_numbers).spelled_like(found.program)
    replacements.get_or_insert(file, []).push((found, arriving))
    arrivals.push(Member { ..member, file })
  }

  files = replacements.map((file, programs) => {
    was = home.files[file].bytes
    HomeFile { name: file, was, now: tape.splice(was, programs) }
  })

  Homecoming { files, arrivals: arrivals.reversed() }
}

fn on_lathe(lathe: Lathe, number: Number) -> Program {
  filed = job.only_program("the transfer folder", lathe.transfer, number)
  job.require_clear_calls("the lathe's {filed.file}", filed)
  filed.found.program
}
