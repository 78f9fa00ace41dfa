// `slots unload`
import server/scenarios {
  CommandResult, becomes_true, check_concurrent, main_host, read_file, read_file_bytes,
  start_command, write_file,
}
import ../model { contents }
import ./shop {
  StandIn, command_line, deeper_groove, expect_refusal_naming, groove, in_the_shop,
  interrupt_at_each_operation, refused, replace_with_link, slots, stat_on_card, succeed,
}

test "an edit comes home, and the shared helper stays for the other job" with scenarios {
  in_the_shop(() => {
    _ = succeed("load shaft bush")
    write_file("card/O0002", "%\nO0002 (BUSH)\nM98 P41001\nM98 P1000\nM30\n%\n")
    expect succeed("unload bush") == """
      O0002 came home as O0001, in bush/main.nc.
      The earlier bush/main.nc is kept as bush/main.nc.1.bak.
      bush is unloaded.
      Delete from the lathe: O0002 O1001

      """
    expect read_file("jobs/bush/main.nc") == "%\nO0001 (BUSH)\nM98 P41000\nM98 P2000\nM30\n%\n"
    expect read_file("card/O0002") is none and read_file("card/O1000") is not none
    expect succeed("unload shaft").ends_with("Delete from the lathe: O0001 O1000 O2000\n")
    expect read_file("card/O1000") is none and read_file("card/readme.txt") is not none
  })
}

test "a file that's cut short, or missing, leaves the job's own copy alone" with scenarios {
  in_the_shop(() => {
    _ = succeed("load shaft")
    write_file("card/O1000", "%\nO1000 (GROOVE)\nG01 X2")
    scenarios.remove_file("card/O2000")
    expect succeed("sheet").contains("CHECK: its file has no closing %")
    expect_refusal_naming("unload shaft", "add --decline O1000")
    expect succeed("unload shaft --decline O1000").starts_with("O2000 was missing")
    expect read_file("jobs/shaft/groove.nc") == "%\nO1000 {groove}\n%\n"
  })
}

test "an edit that's sent back with a title, under another name, isn't overlooked" with scenarios {
  in_the_shop(() => {
    _ = succeed("load shaft")
    write_file("card/O1000.NC", "GROOVE\n{deeper_groove}")
    expect_refusal_naming("unload shaft", "O1000.NC holds it too")
  })
}

// Asking the operator

test "the operator confirms a shared edit for one job, and declines it for the other"
    with scenarios {
  in_the_shop(() => {
    _ = succeed("load shaft bush")
    write_file("card/O1000", deeper_groove)
    expect slots("unload bush").exit_code == 1
    expect slots("unload bush --accept 1000 --decline 1000").exit_code == 2
    expect succeed("unload bush", input: "maybe\ny\n") == """
      O1000 is a shared helper, and has been edited:
      @@ -1,3 +1,3 @@
       O1000 (GROOVE)
      -G01 X20. F0.1
      +G01 X19.5 F0.1
       M99
      Take this edit home to bush? [y/n]
      Take this edit home to bush? [y/n]
      O1000 came home as O2000, in bush/subs.nc.
      The earlier bush/subs.nc is kept as bush/subs.nc.1.bak.
      O1000 stays on the lathe with its edit, since others need it.
      bush is unloaded.
      Delete from the lathe: O0002 O1001

      """
    expect read_file("jobs/bush/subs.nc")?.contains("O2000 (GROOVE)\nG01 X19.5") == true

    expect succeed("unload shaft", input: "n\n").contains("in card/.slots/set-aside/O1000.1.")
    expect read_file("jobs/shaft/groove.nc") == "%\nO1000 {groove}\n%\n"
    expect read_file("card/.slots/set-aside/O1000.1") == deeper_groove
  })
}

test "a question marks only real changes, and shows the other lines as loaded" with scenarios {
  in_the_shop(() => {
    write_file("jobs/shaft/main.nc", "O1 (SHAFT)\r\n \r\nM98 P1000\r\nG01 X5.\r\nG00 X9.\r\nM30")
    _ = succeed("load shaft")
    write_file("card/O0001", "%\nO0001(AXLE)\nM98P1000\nG1X5.\n\nG00X9.\nM30\n%\n")
    expect slots("unload shaft").stdout == """
      O0001 has a different title, and may be another program:
      @@ -1,5 +1,5 @@
      -O1 (SHAFT)
      +O0001(AXLE)
       M98 P1000
      -G01 X5.
      +G1X5.
       G00 X9.
       M30
      Take this edit home to shaft? [y/n]

      """
  })
}

test "only y and yes take a shared edit home" with scenarios {
  in_the_shop(() => {
    _ = succeed("load shaft bush")
    write_file("card/O1000", deeper_groove)
    (reply, exit_code, is_taken) = each(
      ("y\n", 0, true),
      (" Yes\r\n", 0, true),
      ("N\n", 0, false),
      ("no\ny\n", 0, false),
      ("\n", 1, false),
      ("yes and no\n", 1, false),
    )
    expect slots("unload shaft", input: reply).exit_code == exit_code
    expect read_file("jobs/shaft/groove.nc")
      == if is_taken { deeper_groove } else { "%\nO1000 {groove}\n%\n" }
  })
}

test "a yes doesn't cover an edit that arrives while the operator is deciding" with scenarios {
  in_the_shop(() => {
    _ = succeed("load shaft bush")
    write_file("card/O1000", deeper_groove)
    process = start_command(command_line("unload shaft"))
    expect becomes_true(1s, () => process.stdout().contains("[y/n]"))
    write_file("card/O1000", deeper_groove.replace("19.5", "19.4"))
    process.type_text("y\n")
    expect process.wait_for_exit(1s) == 1
    expect read_file("jobs/shaft/groove.nc") == "%\nO1000 {groove}\n%\n"
  })
}

test "a program with another title doesn't go home unasked" with scenarios {
  in_the_shop(() => {
    _ = succeed("load shaft")
    before = contents("jobs/shaft")
    write_file("card/O0001", "%\nO0001 (BUSH)\nM98 P1000\nM98 P2000\nM30\n%\n")
    question = """
      O0001 has a different title, and may be another program:
      @@ -1,3 +1,3 @@
      -O0001 (SHAFT)
      +O0001 (BUSH)
       M98 P1000
       M98 P2000
      Take this edit home to shaft? [y/n]

      """
    expect slots("unload shaft") == CommandResult {
      ..refused("no answer: give --accept O0001 or --decline O0001"),
      stdout: question,
    }

    expect succeed("unload shaft", input: "n\n").starts_with("{question}The edit to O0001 is set")
    expect contents("jobs/shaft") == before
  })
}

test "a shared helper with another title is asked about once, for its title" with scenarios {
  in_the_shop(() => {
    _ = succeed("load shaft bush")
    write_file("card/O1000", deeper_groove.replace("GROOVE", "DEEP GROOVE"))
    report = succeed("unload shaft", input: "y\n")
    expect report.starts_with("O1000 has a different title, and may be another program:\n@@")
    expect report.count("[y/n]") == 1 and report.contains("O1000 came home")
  })
}

// Edits that are set aside

test "each declined edit to a number is set aside under a name of its own" with scenarios {
  in_the_shop(() => {
    for depth in ["19.5", "19.4"] {
      _ = succeed("load shaft")
      write_file("card/O1000", deeper_groove.replace("19.5", depth))
      _ = succeed("unload shaft --decline 1000")
    }

    expect read_file("card/.slots/set-aside/O1000.1") == deeper_groove
    expect read_file("card/.slots/set-aside/O1000.2") == deeper_groove.replace("19.5", "19.4")
  })
}

test "a large edit that has lost its first lines is set aside whole" with scenarios {
  in_the_shop(() => {
    _ = succeed("load shaft")
    edited = "{"G01 X1.\n".repeat(9000)}M99\n%\n"
    write_file("card/O1000", edited)
    _ = succeed("unload shaft --decline 1000")
    expect read_file("card/.slots/set-aside/O1000.1")?.size == edited.size
  })
}

test "whatever a declined file holds, it's set aside to the byte, and then removed" (
  piece: List<u8>,
) with scenarios {
  in_the_shop(() => {
    // Just O1000 is loaded, since a second copy of another of the job's programs is refused.
    _ = succeed("load shaft --main 1000")
    sent = concat([piece, "?"]).repeat(each(1, 70_000 / (piece.size + 1) + 1))
    write_file("card/O1000", sent)
    _ = succeed("unload shaft --decline 1000")
    expect read_file_bytes("card/.slots/set-aside/O1000.1") == sent
    expect read_file_bytes("card/O1000") is none
  })
}

// Copies of the files that are replaced at home

// The bush has an edit of its own, a shared one, a declined one, and a helper written at the lathe.
fn edit_the_bush() {
  _ = succeed("load shaft bush")
  write_file("card/O0002", "%\nO0002 (BUSH)\nM98 P31001\nM98 P1000\nM98 P7\nM30\n%\n")
  write_file("card/O0007", "%\nO0007 (CHAMFER)\nM99\n%\n")
  write_file("card/O1000", deeper_groove)
  write_file("card/O1001", "%\nO1001 (TRIAL)\nM99\n%\n")
}

const unload_bush = "unload bush --accept 1000 --decline 1001"

test "a job's main can still be had after an earlier job's is sent back by mistake" with scenarios {
  in_the_shop(() => {
    shaft = "%\nO0001\nG01 X50.\nM30\n%\n"
    bush = "%\nO0001\nG01 X30.\nM30\n%\n"
    write_file("jobs/shaft/main.nc", shaft)
    _ = succeed("load shaft")
    write_file("card/O0001", bush)
    expect succeed("unload shaft") == """
      O0001 came home as O0001, in shaft/main.nc.
      The earlier shaft/main.nc is kept as shaft/main.nc.1.bak.
      shaft is unloaded.
      Delete from the lathe: O0001

      """
    expect read_file("jobs/shaft/main.nc") == bush
    expect read_file("jobs/shaft/main.nc.1.bak") == shaft
  })
}

test "each copy takes the lowest free number, and they're listed by file name" with scenarios {
  in_the_shop(() => {
    edit_the_bush()
    write_file("jobs/bush/main.nc.1.bak", "older")
    write_file("jobs/bush/main.nc.2.bak/in a folder", "")
    write_file("jobs/bush/main.nc.4.bak", "older still")
    expect succeed(unload_bush).starts_with("""
      O0002 came home as O0001, in bush/main.nc.
      O1000 came home as O2000, in bush/subs.nc.
      O0007 came home as O0007, in bush/O0007.
      The earlier bush/main.nc is kept as bush/main.nc.3.bak.
      The earlier bush/subs.nc is kept as bush/subs.nc.1.bak.
      O1000 stays
      """)
    expect read_file("jobs/bush/main.nc.1.bak") == "older"
    expect read_file("jobs/bush/main.nc.4.bak") == "older still"
  })
}

test "a file that has its edit already isn't copied" with scenarios {
  in_the_shop(() => {
    _ = succeed("load shaft")
    for path in ["card/O1000", "jobs/shaft/groove.nc"] { write_file(path, deeper_groove) }
    before = contents("jobs/shaft")
    expect not succeed("unload shaft").contains("The earlier")
    expect contents("jobs/shaft") == before
  })
}

test "if a copy can't be saved, the file and the job stay as they were" with scenarios {
  in_the_shop(() => {
    // The edit would fit on the disk, and the copy doesn't.
    write_file("jobs/shaft/groove.nc", "O1000 (GROOVE)\n{"G01 X1.\n".repeat(4000)}M99")
    _ = succeed("load shaft")
    write_file("card/O1000", deeper_groove)
    before = contents("jobs/shaft")
    main_host().edit_disk(disk => { disk.free_bytes = 24_000 })
    expect slots("unload shaft").exit_code == 3
    expect contents("jobs/shaft") == before and succeed("sheet").starts_with("shaft\n")
  })
}

// Helpers that others still call

test "a helper that somebody else's program calls is kept, and goes once nothing does"
    with scenarios {
  in_the_shop(() => {
    _ = succeed("load shaft")
    write_file("card/trial.nc", "%\nO0500\nM98 P2000\nM30\n%\n")
    expect succeed("unload shaft").starts_with("Kept, since other programs call them: O2000\n")
    expect succeed("sheet") == "No jobs are loaded.\n\nLeft by unloaded jobs: O2000\n"

    scenarios.remove_file("card/trial.nc")
    _ = succeed("load bush")
    _ = succeed("unload bush")
    expect read_file("card/O2000") is none
  })
}

test "a large file's call keeps a helper, but not if it's in a photo" with scenarios {
  in_the_shop(() => {
    _ = succeed("load shaft")
    write_file("card/trial.nc", "TRIAL\nM98 P2000\n{"G01 X1.\n".repeat(9000)}")
    write_file("card/photo.jpg", "{"\u{1}".repeat(200)}\nM98 P1000\n")
    expect succeed("unload shaft").starts_with("Kept, since other programs call them: O2000\n")
  })
}

test "a large file's computed call keeps the helpers" with scenarios {
  in_the_shop(() => {
    _ = succeed("load shaft")
    write_file("card/trial.nc", "TRIAL\nM98 P#1\n{"G01 X1.\n".repeat(9000)}")
    expect succeed("unload shaft").starts_with("trial.nc has a computed call")
  })
}

test "no helper is removed while the operator's program has a computed call" with scenarios {
  in_the_shop(() => {
    _ = succeed("load shaft bush")
    write_file("card/O0500", "%\nO0500\n#1=1000\nM98 P#1\nM30\n%\n")
    expect succeed("unload bush") == """
      O0500 has a computed call, so no helper is removed.
      Kept, since other programs call them: O1001
      bush is unloaded.
      Delete from the lathe: O0002

      """

    write_file("card/O0500", "%\nO0500\n#1=1000\nG04 P#1\n(M98 P#1)\nM30\n%\n")
    expect succeed("unload shaft")
      == "shaft is unloaded.\nDelete from the lathe: O0001 O1000 O1001 O2000\n"
  })
}

// Links, folders and pipes in place of a program

test "a link in place of a helper is left, and isn't reported as an edit" with scenarios {
  in_the_shop(() => {
    _ = succeed("load shaft")
    replace_with_link("O1000", "readme.txt")
    expect succeed("unload shaft --decline 1000") == """
      O1000 isn't an ordinary file, so it's left in the transfer folder.
      shaft is unloaded.
      Delete from the lathe: O0001 O2000

      """
    expect read_file("card/.slots/set-aside/O1000.1") is none
  })
}

test "whatever stands in for a program's file, an unload leaves it, and says just that"
    with scenarios {
  in_the_shop(() => {
    _ = succeed("load shaft bush")

    // These are the main, a shared helper, the job's own, and one that the bush left behind.
    name = each("O0001", "O1000", "O2000", "O1001")
    if name == "O1001" {
      write_file("card/trial.nc", "M98 P1001")
      _ = succeed("unload bush")
      scenarios.remove_file("card/trial.nc")
    }

    each(StandIn.all).take_the_place_of(name)
    before = stat_on_card(name)
    report = succeed(if name == "O1001" { "unload shaft" } else { "unload shaft --decline {name}" })
    expect report.lines().filter(line => line.contains(name)).join("\n")
      == "{name} isn't an ordinary file, so it's left in the transfer folder."
    expect before is not none and stat_on_card(name) == before
    expect read_file("card/.slots/set-aside/{name}.1") is none
  })
}

// Failures, and runs at the same time

fn expect_the_bush_at_home() {
  expect read_file("jobs/bush/main.nc")
    == "%\nO0001 (BUSH)\nM98 P31000\nM98 P2000\nM98 P7\nM30\n%\n"
  expect read_file("jobs/bush/subs.nc")
    == "%\nO1000 (BORE)\nG04 P1000\nM99\n\nO2000 (GROOVE)\nG01 X19.5 F0.1\nM99\n%\n"
  expect read_file("jobs/bush/O0007") == "%\nO0007 (CHAMFER)\nM99\n%\n"
  expect read_file("jobs/bush/O0008") is none
  expect read_file("card/.slots/set-aside/O1001.1") == "%\nO1001 (TRIAL)\nM99\n%\n"
  expect read_file("card/O0002") is none and read_file("card/O1001") is none
  expect read_file("card/O1000") == deeper_groove and read_file("card/O0007") is not none
  expect read_file("jobs/shaft/groove.nc") == "%\nO1000 {groove}\n%\n"
}

// Each of these files still has its text, or else a copy beside it does.
fn expect_nothing_lost(originals: Map<Text, Text>) {
  for path, text in originals {
    expect ["", ".1.bak", ".2.bak"].any(suffix => read_file("{path}{suffix}") == text)
  }
}

test "whatever fails, no original is lost, and a job is still loaded or all of its edits are home"
    with scenarios {
  set_time_limit(120s)
  in_the_shop(() => {
    edit_the_bush()
    originals = contents("jobs/bush")
    simulate(() => { _ = slots(unload_bush) })
    expect_nothing_lost(originals)
    if succeed("sheet").contains("\nbush\n") { _ = succeed(unload_bush) }
    scenarios.power_loss()
    expect not succeed("sheet").contains("bush")
    expect_the_bush_at_home()
    expect_nothing_lost(originals)
  })
}

test "an unload and a load at once act as if one came after the other" with scenarios {
  set_time_limit(120s)
  in_the_shop(() => {
    _ = succeed("load shaft")
    check_concurrent(command_line("unload shaft"), command_line("load bush"), busy: ["another run"])
  })
}

test "an edit that arrives during an unload isn't removed" with scenarios {
  set_time_limit(120s)
  in_the_shop(() => {
    _ = succeed("load shaft")

    // The second is the same size as the file that it replaces.
    edited = each(deeper_groove, "%\nO1000 {groove.replace("X20.", "X19.")}\n%\n")
    run = interrupt_at_each_operation("unload shaft", 150, () => write_file("card/O1000", edited))
    if run.paused_at is not none {
      expect [read_file("card/O1000"), read_file("jobs/shaft/groove.nc")].has(edited)
    }
  })
}
