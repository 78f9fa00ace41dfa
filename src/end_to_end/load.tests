// `slots load`, and the `slots reserve` that limits its numbers.
import system { OpenFile }
import server/scenarios {
  check_all_or_nothing, check_concurrent, main_host, read_file, read_file_bytes, run_command,
  write_file,
}
import ../model { read_sheet }
import ./shop {
  command_line, doubt, expect_refusal, groove, in_the_shop, interrupt_at_each_operation, refused,
  slots, succeed, tape_of, with_two_mains,
}

test "two jobs that clash are loaded side by side" with scenarios {
  in_the_shop(() => {
    sheet = """
      shaft
                LATHE  HOME   FILE       TITLE   NOTES
        run     O0001  O0001  main.nc    SHAFT
        helper  O1000  O1000  groove.nc  GROOVE  shared with bush
        helper  O2000  O2000  face.nc    FACE

      bush
                LATHE  HOME   FILE     TITLE   NOTES
        run     O0002  O0001  main.nc  BUSH
        helper  O1001  O1000  subs.nc  BORE
        helper  O1000  O2000  subs.nc  GROOVE  shared with shaft

      """
    expect succeed("load shaft bush/")
      == "{sheet}\nSend to the lathe: O0001 O0002 O1000 O1001 O2000\n"
    expect read_file("card/O0002") == "%\nO0002 (BUSH)\nM98 P31001\nM98 P1000\nM30\n%\n"
    expect read_file("card/O1001") == "%\nO1001 (BORE)\nG04 P1000\nM99\n%\n"
    expect run_command("LATHE_JOBS=jobs LATHE_TRANSFER=card sheet").stdout == sheet
  })
}

test "a load says what it left at home, and what it expects of the lathe" with scenarios {
  in_the_shop(() => {
    write_file("jobs/shaft/face.nc", "O2000\nG65 P9010\nM99")
    write_file("jobs/shaft/face.nc.bak", "O2000\nM99")
    expect succeed("load shaft --main O2000").ends_with("""
      shaft needs the lathe's own O9010.
      shaft doesn't call its O0001 O1000, so that stays at home.
      Send to the lathe: O2000

      """)
  })
}

test "a load says so if it passes over a program that has loose text above it" with scenarios {
  in_the_shop(() => {
    above = each("SHAFT", "%\nSHAFT", "%\nSHAFT\n%")
    write_file("jobs/shaft/main.nc", "{above}\nO0001\nM98 P1000\nM98 P2000\nM30\n%\n")
    expect succeed("load shaft")
      .contains("shaft/main.nc may hold O0001, which is passed over, since text comes before it.\n")
  })
}

test "text above a main's first % stays at home, and the main is the one to run" with scenarios {
  in_the_shop(() => {
    tape = "%\nO0001 (SHAFT)\nG01 X50.\nM98 P1000\nM30\n%\n"
    write_file("jobs/shaft/main.nc", "SHAFT for Tanaka\n{tape}")
    expect read_sheet(succeed("load shaft")).map(row => (row.lathe, row.is_main))
      == [(1, true), (1000, false)]
    expect read_file("card/O0001") == tape

    write_file("card/O0001", tape.replace("X50.", "X49."))
    _ = succeed("unload shaft")
    expect read_file("jobs/shaft/main.nc") == "SHAFT for Tanaka\n{tape.replace("X50.", "X49.")}"
  })
}

test "a large file is read if a program begins in its first 64 KiB" with scenarios {
  in_the_shop(() => {
    above = each("(NOTE)\n".repeat(9000), "A NOTE\n".repeat(8999) + "%\n")
    cuts = "G01 X1.\n".repeat(1000)
    write_file("jobs/shaft/face.nc", "{above}O12345\n{cuts}M99")
    expect_refusal(
      "load shaft",
      "shaft/face.nc, line 9001: the program's number isn't from 1 to 9999",
    )

    write_file("jobs/shaft/face.nc", "{above}O2000\n{cuts}M99")
    _ = succeed("load shaft")
    expect read_file("card/O2000") == "%\nO2000\n{cuts}M99\n%\n"
  })
}

test "a program on the card that has a title above it keeps its number" with scenarios {
  in_the_shop(() => {
    write_file("card/warm-up.nc", "WARM UP\n%\nO0001\nM30\n%\n")
    expect succeed("load shaft").ends_with("Send to the lathe: O0002 O1000 O2000\n")
  })
}

test "reserved numbers are left to the lathe" with scenarios {
  in_the_shop(() => {
    expect succeed("reserve") == "Reserved for the lathe's own programs: O9000-O9999\n"
    expect succeed("reserve 1-20 O500").ends_with(": O0001-O0020 O0500\n")
    write_file("jobs/shaft/face.nc", "O2000\nM98 P500\nM99")
    expect succeed("load shaft").ends_with("Send to the lathe: O0021 O1000 O2000\n")
    expect_refusal("reserve 1-21", "O0021 is in use. Unload its job before you reserve it")
    expect slots(each("reserve 9-8", "reserve 5 --nothing")).exit_code == 2

    // The shaft still calls the lathe's O0500, so no job may have that number.
    expect succeed("reserve --nothing") == "No numbers are reserved.\n"
    write_file("jobs/nut/main.nc", "O0500\nM30")
    expect succeed("load nut").ends_with("Send to the lathe: O0501\n")
  })
}

// Refusals

test "if one job is refused, none is loaded" with scenarios {
  in_the_shop(() => {
    write_file("jobs/bush/subs.nc", "")
    expect_refusal("load shaft bush", "bush/main.nc calls O1000, which isn't in the job")
    expect slots("load ../card").exit_code == 1
    expect slots("load shaft nut").exit_code == 3
    expect slots("load shaft bush --main 1").exit_code == 2
    expect run_command("sheet").exit_code == 2
    expect read_file("card/O0001") is none
  })
}

test "a program after a form feed isn't loaded under another job's number" with scenarios {
  with_two_mains(() => {
    write_file("jobs/pin/pin.nc", tape_of("O0003 (PIN)\nM30\n\u{c}O0010 (PIN OP2)\nG01 X10.\nM30"))
    expect_refusal("load pin", "pin/pin.nc, line 4: {doubt}")
  })
}

test "either folder may be inside the other, but the transfer folder isn't a job" with scenarios {
  in_the_shop(() => {
    expect run_command("--jobs . --transfer card load card")
      == refused("card is the transfer folder")
    expect run_command("--jobs jobs --transfer . load shaft").exit_code == 0
    expect run_command("--transfer . sheet").stdout.starts_with("shaft\n")
  })
}

test "a damaged ledger is neither believed nor replaced" (position: u16, is_torn: Bool)
    with scenarios {
  in_the_shop(() => {
    _ = succeed("load bush")
    var damaged = read_file_bytes("card/.slots/ledger") else panic("a load saves the ledger")
    at = Int(position) % damaged.size
    if is_torn { damaged.truncate(at) } else { damaged[at] ^= 1 }
    write_file("card/.slots/ledger", damaged)
    expect_refusal("load shaft", "card/.slots/ledger is damaged, or is from a newer version")
  })
}

// Files that the office is still saving. A refresh reads a job in the same way, so it is tried too.

// Plays an editor, which has saved this much of a file and still has it open.
fn begin_saving(path: Path, text: Str) -> OpenFile {
  write_file(path.display(), text)
  main_host().edit_disk(disk => {
    with Disk = edit disk {
      :ok(file) = Disk.open(:path(path), :write, :default) else panic("it has just been written")
      file
    }
  })
}

const saved_in_part = "%\nO2000 (FACE)\nM99\nN10 G01 X3"

test "however much of a job's file is saved, nothing is sent while it's open" with scenarios {
  in_the_shop(() => {
    command = each("load", "refresh")
    if command == "refresh" { _ = succeed("load shaft") }

    // The second is a file that the job doesn't need.
    (name, whole) = each(("face.nc", "{saved_in_part}0.\n%\n"), ("spare.nc", "%\nO7\nM99\n%\n"))
    _file = begin_saving("jobs/shaft/{name}", whole[..each(4..=whole.size)])
    expect_refusal(
      "{command} shaft",
      "shaft/{name} is still being written. Try again when it has been saved",
    )
  })
}

test "a save that ends while a job is being read isn't sent in part" with scenarios {
  set_time_limit(120s)
  in_the_shop(() => {
    command = each("load", "refresh")
    if command == "refresh" { _ = succeed("load shaft") }

    before = read_file("card/O2000")
    whole = "{saved_in_part}0.\n%\n"
    _file = begin_saving("jobs/shaft/face.nc", saved_in_part)
    run = interrupt_at_each_operation("{command} shaft", 150, () => {
      // What's still open is then no longer the job's file.
      scenarios.remove_file("jobs/shaft/face.nc")
      write_file("jobs/shaft/face.nc", whole)
    })

    exit_code = run.outcome.exit_code
    if run.paused_at == 1 { expect exit_code == 0 }
    expect (exit_code, read_file("card/O2000"))
      == if exit_code == 0 { (0, some(whole)) } else { (1, before) }
  })
}

// Failures, and runs at the same time

test "whatever fails, a job is wholly loaded or not at all" with scenarios {
  in_the_shop(() => {
    _ = succeed("load shaft")
    check_all_or_nothing(command_line("load bush"), reads: [command_line("sheet")])
  })
}

test "a card that fills up is left without half a job" with scenarios {
  in_the_shop(() => {
    write_file("jobs/shaft/groove.nc", "O1000\n{"G01 X1.\n".repeat(2000)}M99")
    main_host().edit_disk(disk => { disk.free_bytes = 24_000 })
    expect slots("load shaft").exit_code == 3
    expect read_file(each("card/O0001", "card/O1000", "card/O2000")) is none
    expect succeed("sheet") == "No jobs are loaded.\n"
  })
}

test "two loads at once don't take the same number" with scenarios {
  in_the_shop(() => check_concurrent(command_line("load shaft"), command_line("load bush"), busy: [
    "another run",
  ]))
}
