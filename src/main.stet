// slots load JOB...
// slots sheet
import cli
import io
import printf
import settings
import ./commands { Places }
import ./numbers { Number }
import ./refusal { Refusal }

// Loads job folders into a lathe's numbered programs, and brings the operator's edits home.
data Options {
  jobs: cli.File?,      // the folder that holds the job folders, or set LATHE_JOBS
  transfer: cli.File?,  // the folder that the lathe reads and writes, or set LATHE_TRANSFER
  command: Command,
}

type Command =
  | load(jobs: Names, Load)  // copy jobs to the transfer folder, and print the sheet
  | sheet                    // print the numbers of the loaded jobs, and what's been edited

type Names = List<Text> where it.size > 0

data Load {
  mains: List<GivenNumber>,  // start from this program, and not from those that nothing calls
}

// A program's number, with or without its O.
data GivenNumber { number: Number }

GivenNumber is Shown {
  fn text(self) -> Text { numbers.label(@number) }
}

GivenNumber is FromText {
  misfit = "must be a program number from 1 to 9999"

  fn read(text: Str) -> GivenNumber? { GivenNumber { number: try numbers.parse(text) } }
}

Options is cli.Cli {
  jobs as "--jobs DIR", transfer as "--transfer DIR", command as "COMMAND"
}

Load is cli.Cli { mains as "--main NUMBER" }

fn places(options: Options) -> Places {
  Places {
    jobs: options.jobs?.path()
      else settings.path("LATHE_JOBS")
      else fail cli.invalid("slots", "give --jobs, or set LATHE_JOBS"),
    transfer: options.transfer?.path()
      else settings.path("LATHE_TRANSFER")
      else fail cli.invalid("slots", "give --transfer, or set LATHE_TRANSFER"),
  }
}

fn run(options: Options) -> Text {
  match options.command {
    :load(names, load) => {
      if names.size > 1 and not load.mains.is_empty() {
        fail cli.invalid("slots", "--main is for one job at a time")
      }

      commands.load(places(options), names, load.mains.map(given => given.number))
    }
    :sheet => commands.show_sheet(places(options))
  }
}

// Names from a disk may have characters that a terminal would act on.
fn printable(text: Str) -> Text {
  text.split('\n').map(line => printf.replace_control_chars(line)).join("\n")
}

fn report(exit_code: u8, message: Str) -> u8 {
  io.print_error("slots: {printable(message)}")
  exit_code
}

fn main() -> u8 {
  output = run(cli.read<Options>("slots")) catch failure {
    return match failure {
      Refusal(refusal) => report(1, refusal.message)
      cli.Error(usage) => cli.report(usage)
      settings.Invalid(setting) => report(2, "{setting}")
      io.Error(error) => report(3, error.unquoted())
    }
  }

  io.write_stdout(printable(output)) catch error {
    return report(4, "the work is done, but its report was lost: {error.unquoted()}")
  }

  0
}
