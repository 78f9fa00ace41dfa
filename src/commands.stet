// Each command reads the folders, makes a plan, and carries it out. It returns what to print.
import io
import ./folders
import ./job
import ./loading
import ./numbers { Number, label }
import ./refusal { refusal }
import ./sheet
import ./shelf { Shelf }
import ./transfer { Transfer }

pub data Places { jobs: Path, transfer: Path }

// Loads all of the jobs or none.
pub fn load(places: Places, names: [Text], mains: [Number]) -> Text {
  transfer = Transfer.open(places.transfer)
  var lathe = transfer.read(), written = List<Number>(), notes = ""
  before = copy lathe.ledger
  reserved = before.reserved_numbers()
  for given in names {
    name = job_name(given)
    gathered = job.gather(name, read_job(places, name), mains, reserved)
    written.append(loading.load(edit lathe, gathered))
    if not gathered.resident_calls.is_empty() {
      notes += "{name} needs the lathe's own {labels(gathered.resident_calls.keys())}.\n"
    }

    if not gathered.spare.is_empty() {
      notes += "{name} doesn't call its {labels(gathered.spare)}, so that stays at home.\n"
    }
  }

  transfer.load(before, lathe, written)
  "{sheet.text(lathe)}\n{notes}Send to the lathe: {labels(written)}\n"
}

pub fn show_sheet(places: Places) -> Text { sheet.text(Transfer.open(places.transfer).read()) }

fn labels(numbers: [Number]) -> Text { numbers.sorted().map(number => label(number)).join(" ") }

// A shell completes a folder's name with a slash.
fn job_name(given: Str) -> Str { given.trim_prefix("./").trim_suffix("/") }

fn job_folder(places: Places, name: Str) -> Path {
  folder = places.jobs.inside(name)
    else fail refusal("{name} isn't a job's name: give its path below the jobs folder")
  if io.is_within(folder, places.transfer) { fail refusal("{name} is in the transfer folder") }
  folder
}

fn read_job(places: Places, name: Str) -> Shelf { folders.read(job_folder(places, name)) }
