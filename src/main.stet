// slots load JOB...
// slots refresh JOB
// slots unload JOB
// slots receive FILE...
// slots sheet
// slots reserve [RANGE...]
import cli
import io
import settings
import ./commands { Places }
import ./consent { Answers }
import ./folders
import ./numbers { Number, Range }
import ./operator { printable }
import ./refusal { Refusal }
import ./transfer { Transfer }

// Only `unload` changes a job's folder, and all other writing is the transfer folder's business.
claim never uses folders.save_at_home except [commands.unload]

claim never uses files except [
  files.read,
  folders.save_at_home,
  Transfer.open,
  Transfer.load,
  Transfer.put,
  Transfer.put_away,
  Transfer.refresh,
  Transfer.save_ledger,
  Transfer.set_aside,
  Transfer.sync,
  Transfer.sync_ledger,
  Transfer.unload,
]

// Loads job folders into a lathe's numbered programs, and brings the operator's edits home.
data Options {
  jobs: cli.File?,      // the folder that holds the job folders, or set LATHE_JOBS
  transfer: cli.File?,  // the folder that the lathe reads and writes, or set LATHE_TRANSFER
  command: Command,
}

type Command =
  | load(jobs: Names, Load)         // copy jobs to the transfer folder, and print the sheet
  | refresh(job: Text)              // copy a loaded job's changed programs, under the same numbers
  | unload(job: Text, Unload)       // bring a job's edits home, and remove what nobody else needs
  | receive(files: Files, Receive)  // put the programs that the lathe sent into their own files
  | sheet                           // print the numbers of the loaded jobs, and what's been edited
  // show or set the numbers of the lathe's own programs
  | reserve(ranges: List<GivenRange>, Reserve)

type Names = List<Text> where it.size > 0
type Files = List<cli.File> where it.size > 0

data Load {
  mains: List<GivenNumber>,  // start from this program, and not from those that nothing calls
}

data Unload {
  accepted: List<GivenNumber>,  // take home the edit to this number on the lathe, without asking
  declined: List<GivenNumber>,  // don't take home the edit to this number on the lathe
}

data Receive {
  accepted: List<GivenNumber>,  // update this number even if it has a new title or was refreshed
  declined: List<GivenNumber>,  // pass over this number
}

data Reserve {
  nothing: Bool,  // reserve no numbers at all
}

// A program's number, with or without its O.
data GivenNumber { number: Number }

GivenNumber is Shown {
  fn text(self) -> Text { numbers.label(@number) }
}

GivenNumber is FromText {
  misfit = "must be a program number from 1 to 9999"

  fn read(text: Str) -> GivenNumber? { GivenNumber { number: try numbers.parse(text) } }
}

data GivenRange { range: Range }

GivenRange is Shown {
  fn text(self) -> Text { @range.label() }
}

GivenRange is FromText {
  misfit = "must be a program number, or a range such as 8000-8999"

  fn read(text: Str) -> GivenRange? { GivenRange { range: try numbers.parse_range(text) } }
}

Options is cli.Cli {
  jobs as "--jobs DIR", transfer as "--transfer DIR", command as "COMMAND"
}

Load is cli.Cli { mains as "--main NUMBER" }

Unload is cli.Cli {
  accepted as "--accept NUMBER", declined as "--decline NUMBER"
}

Receive is cli.Cli {
  accepted as "--accept NUMBER", declined as "--decline NUMBER"
}

Reserve is cli.Cli { nothing as "--nothing" }

fn answers_of(accepted: [GivenNumber], declined: [GivenNumber]) -> Answers {
  var answers: Answers = Map()
  for given in accepted { answers[given.number] = :accept }
  for given in declined {
    if answers.get(given.number) == :accept {
      fail cli.invalid("slots", "a number can't be both accepted and declined")
    }

    answers[given.number] = :decline
  }

  answers
}

fn transfer_folder(options: Options) -> Path {
  options.transfer?.path()
    else settings.path("LATHE_TRANSFER")
    else fail cli.invalid("slots", "give --transfer, or set LATHE_TRANSFER")
}

fn places(options: Options) -> Places {
  jobs = options.jobs?.path()
    else settings.path("LATHE_JOBS")
    else fail cli.invalid("slots", "give --jobs, or set LATHE_JOBS")
  Places { jobs, transfer: transfer_folder(options) }
}

fn run(options: Options) -> Text {
  match options.command {
    :load(names, load) => {
      if names.size > 1 and not load.mains.is_empty() {
        fail cli.invalid("slots", "--main is for one job at a time")
      }

      commands.load(places(options), names, load.mains.map(given => given.number))
    }
    :refresh(name) => commands.refresh(places(options), name)
    :unload(name, unload) => {
      commands.unload(places(options), name, answers_of(unload.accepted, unload.declined))
    }
    :receive(files, receive) => commands.receive(
      transfer_folder(options),
      files.map(file => file.path()),
      answers_of(receive.accepted, receive.declined),
    )
    :sheet => commands.show_sheet(transfer_folder(options))
    :reserve(given, reserve) => {
      ranges = given.map(each => each.range)
      if reserve.nothing and not ranges.is_empty() {
        fail cli.invalid("slots", "--nothing can't go with a range")
      }

      is_change = reserve.nothing or not ranges.is_empty()
      commands.reserve(transfer_folder(options), if is_change { ranges } else { none })
    }
  }
}

fn report(exit_code: u8, message: Str) -> u8 {
  io.print_error("slots: {printable(message)}")
  exit_code
}

fn main() -> u8 {
  output = run(cli.read<Options>("slots")) catch failure {
    return match failure {
      Refusal(refusal) => report(1, refusal.message)
      cli.Error(usage) => cli.report(usage)
      settings.Invalid(setting) => report(2, "{setting}")
      io.Error(error) => report(3, error.unquoted())
    }
  }

  io.write_stdout(printable(output)) catch error {
    return report(4, "the work is done, but its report was lost: {error.unquoted()}")
  }

  0
}
