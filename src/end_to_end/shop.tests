// The shops that the end-to-end tests start from, and the ways to run a command in one.
import file_details
import io
import sim
import server/scenarios { CommandResult, main_host, read_file, run_command, write_file }
import ../main { on_an_empty_machine }

pub fn tape_of(programs: Str) -> Text { "%\n{programs}\n%\n" }

pub const groove = "(GROOVE)\nG01 X20. F0.1\nM99"

pub const deeper_groove = "%\nO1000 (GROOVE)\nG01 X19.5 F0.1\nM99\n%\n"

pub const squashed_groove = "O1000(GROOVE)\nG01X19.5F0.1\nM99"

// Both jobs have an O0001, an O1000 and an O2000. Only the groove is the same in both.
pub fn in_the_shop(scene: fn()) {
  on_an_empty_machine(() => {
    write_file("jobs/shaft/main.nc", "%\nO0001 (SHAFT)\nM98 P1000\nM98 P2000\nM30\n%\n")
    write_file("jobs/shaft/groove.nc", "%\nO1000 {groove}\n%\n")
    write_file("jobs/shaft/face.nc", "%\nO2000 (FACE)\nG01 X-1.\nM99\n%\n")
    write_file("jobs/bush/main.nc", "%\nO0001 (BUSH)\nM98 P31000\nM98 P2000\nM30\n%\n")
    write_file("jobs/bush/subs.nc", "%\nO1000 (BORE)\nG04 P1000\nM99\n\nO2000 {groove}\n%\n")
    write_file("card/readme.txt", "For the lathe.")
    scene()
  })
}

pub const bush_text = "%\nO0010 (BUSH)\nG01 X30. F0.2\nG00 X100.\nM30\n%\n"

pub const old_memory =
  "%\nO0001(SHAFT)\nG01X49.98\nM30\nO0010(BUSH)\nG01X30.F0.2\nG00X100.\nM30\n%\n"

// Each job is just a main, which keeps its number.
pub fn with_two_mains(scene: fn()) {
  on_an_empty_machine(() => {
    write_file("card/.keep", "")
    write_file("jobs/shaft/shaft.nc", tape_of("O0001 (SHAFT)\nG01 X50.\nM30"))
    write_file("jobs/bush/bush.nc", bush_text)
    expect succeed("load shaft bush") == """
      shaft
             LATHE  HOME   FILE      TITLE  NOTES
        run  O0001  O0001  shaft.nc  SHAFT

      bush
             LATHE  HOME   FILE     TITLE  NOTES
        run  O0010  O0010  bush.nc  BUSH

      Send to the lathe: O0001 O0010

      """
    scene()
  })
}

pub fn correct_the_bush() {
  change_file("jobs/bush/bush.nc", "F0.2", "F0.1")
  expect succeed("refresh bush")
    == "O0010 is refreshed from bush/bush.nc.\nSend to the lathe: O0010\n"
}

pub fn command_line(arguments: Str) -> Text { "--jobs jobs --transfer card {arguments}" }

pub fn slots(arguments: Str, input: Str = "") -> CommandResult {
  run_command(command_line(arguments), input)
}

pub fn succeed(arguments: Str, input: Str = "") -> Text {
  outcome = slots(arguments, input)
  expect outcome.exit_code == 0 or outcome == CommandResult {}
  outcome.stdout
}

pub fn receive_text(programs: Str) -> CommandResult {
  write_file("usb/ALL-PROG.TXT", tape_of(programs))
  slots("receive usb/ALL-PROG.TXT")
}

pub fn refused(message: Str) -> CommandResult {
  CommandResult { exit_code: 1, stderr: "slots: {message}\n" }
}

// The command prints just this message, and changes no file.
pub fn expect_refusal(arguments: Str, message: Str) {
  expect run_without_effect(arguments) == refused(message)
}

// The same, for a message of which only a part matters.
pub fn expect_refusal_naming(arguments: Str, part: Str, exit_code: Int = 1) {
  outcome = run_without_effect(arguments)
  expect outcome.exit_code == exit_code and outcome.stdout == "" and outcome.stderr.contains(part)
}

fn run_without_effect(arguments: Str) -> CommandResult {
  before = all_files()
  outcome = slots(arguments)
  expect all_files() == before
  outcome
}

// `paused_at` is the file operation that the command was paused at, if it got that far.
pub data Interrupted { outcome: CommandResult, paused_at: Int? }

// Runs the command, and has somebody `act` just before one of its file operations. The test is
// repeated for each of those, of which there have to be fewer than `limit`.
pub fn interrupt_at_each_operation(
  arguments: Str,
  limit: Int,
  act: concurrent fn(),
) -> Interrupted {
  operation = each(1..=limit)
  (outcome, acted) = sim.pause_at_file_operation(operation, 1m, () => slots(arguments), _ => act())
  if operation == limit { expect acted is none }  // So no operation was left out.
  Interrupted { outcome, paused_at: if acted is none { none } else { operation } }
}

pub const doubt =
  "another program may begin on this line, under a name or after an unseen character"

pub fn all_files() -> Map<Text, List<u8>> { main_host().edit_disk(disk => copy disk.files) }

pub fn change_file(path: Str, from: Str, to: Str) {
  text = read_file(path) else panic("the test wrote it")
  expect text.contains(from)
  write_file(path, text.replace(from, to))
}

pub fn replace_with_link(name: Str, target: Path) {
  scenarios.remove_file("card/{name}")
  main_host().edit_disk(disk => {
    with Fs, Disk, FileInfo, FileControl = edit disk {
      file_details.make_symlink(target, "card/{name}")
    }
  })
}

pub type StandIn = link_to_a_program | dangling_link | link_to_a_folder | folder | pipe

pub fn StandIn.take_the_place_of(self, name: Str) {
  scenarios.remove_file("card/{name}")
  match self {
    :link_to_a_program => replace_with_link(name, "../jobs/shaft/groove.nc")
    :dangling_link => replace_with_link(name, "nowhere")
    :link_to_a_folder => replace_with_link(name, "../jobs")
    :folder => write_file("card/{name}/inside", "")
    :pipe => main_host().edit_disk(disk => {
      with Fs, Disk, FileInfo, FileControl = edit disk {
        file_details.make_pipe("card/{name}", 0o644)
      }
    })
  }
}

pub fn stat_on_card(name: Str) -> io.Stat? {
  main_host().edit_disk(disk => {
    with Fs, Disk, FileInfo, FileControl = edit disk { io.stat_no_follow("card/{name}") }
  })
}
