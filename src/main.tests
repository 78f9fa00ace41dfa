// These tests run the real main on a simulated machine.
import sim
import server/scenarios { check_concurrent, main_host, read_file, run_command, write_file }
import ./model { contents }
import ./end_to_end/shop {
  StandIn, all_files, bush_text, change_file, command_line, correct_the_bush, deeper_groove, doubt,
  expect_refusal, groove, in_the_shop, old_memory, receive_text, refused, replace_with_link, slots,
  squashed_groove, succeed, tape_of, with_two_mains,
}

pub fn on_an_empty_machine(scene: fn()) { scenarios.run(main, autostart: false, scene) }

test "a day with a wrong program, a titled file and a computed call" with scenarios {
  on_an_empty_machine(() => {
    shaft = "%\nO0001 (SHAFT)\nG01 X50.\nM98 P1000\nM30\n%\n"
    write_file("card/.keep", "")
    write_file("jobs/shaft/shaft.nc", "SHAFT for Tanaka\n{shaft}")
    write_file("jobs/shaft/groove.nc", "%\nO1000 (GROOVE)\nG01 X20.\nM99\n%\n")
    write_file("jobs/bush/bush.nc", "%\nO0001 (BUSH)\nG01 X30.\nM30\n%\n")
    sheet = """
      shaft
                LATHE  HOME   FILE       TITLE   NOTES
        run     O0001  O0001  shaft.nc   SHAFT
        helper  O1000  O1000  groove.nc  GROOVE

      bush
             LATHE  HOME   FILE     TITLE  NOTES
        run  O0002  O0001  bush.nc  BUSH

      Send to the lathe: O0001 O0002 O1000

      """
    expect succeed("load shaft bush") == sheet

    write_file("card/O0001", shaft.replace("SHAFT", "FLANGE"))
    unanswered = slots("unload shaft")
    expect unanswered.exit_code == 1 and unanswered.stderr.contains("--accept")
    expect unanswered.stdout == """
      O0001 has a different title, and may be another program:
      @@ -1,3 +1,3 @@
      -O0001 (SHAFT)
      +O0001 (FLANGE)
       G01 X50.
       M98 P1000
      Take this edit home to shaft? [y/n]

      """
    expect succeed("unload shaft --accept 1") == """
      O0001 came home as O0001, in shaft/shaft.nc.
      The earlier shaft/shaft.nc is kept as shaft/shaft.nc.1.bak.
      shaft is unloaded.
      Delete from the lathe: O0001 O1000

      """
    expect read_file("jobs/shaft/shaft.nc.1.bak") == "SHAFT for Tanaka\n{shaft}"

    write_file("card/O0002", "%\nO0002 (BUSH)\nG01 X29.9\nM30\n%\n")
    write_file("jobs/bush/bush.nc.1.bak", "older\n")
    write_file("jobs/bush/bush.nc.3.bak", "older still\n")
    expect succeed("unload bush") == """
      O0002 came home as O0001, in bush/bush.nc.
      The earlier bush/bush.nc is kept as bush/bush.nc.2.bak.
      bush is unloaded.
      Delete from the lathe: O0002

      """

    write_file("card/O0500", "%\nO0500\n#1=1000\nM98 P#1\nM30\n%\n")
    expect succeed("load shaft bush") == sheet.replace("SHAFT", "FLANGE")
    expect succeed("unload shaft") == """
      O0500 has a computed call, so no helper is removed.
      Kept, since other programs call them: O1000
      shaft is unloaded.
      Delete from the lathe: O0001

      """

    write_file("card/O0500", "%\nO0500\n#1=1000\nG04 P#1\n(M98 P#1)\nM30\n%\n")
    expect succeed("unload bush") == "bush is unloaded.\nDelete from the lathe: O0002 O1000\n"
  })
}

test "each program that's received gets its own file, and no job's folder is needed"
    with scenarios {
  in_the_shop(() => {
    _ = succeed("load shaft")
    write_file("card/O1000", deeper_groove.replace("19.5", "19.6"))
    scenarios.remove_file("card/O2000")
    before = (contents("jobs"), read_file("card/O0001"))
    memory = tape_of("O9001\nM99\n{squashed_groove}\nO0001(SHAFT)\nM98P1000\nM98P2000\nM30")
    write_file("usb/ALL-PROG.TXT", memory)
    write_file("usb/two.nc", "%\r\n:7 (A)\r\n\r\nM99\r\n\r\nO2000(FACE)\r\nM99\r\n%")
    expect run_command("--transfer card receive usb/ALL-PROG.TXT usb/two.nc").stdout == """
      O0007 is new.
      O1000 is updated.
      The earlier O1000 is set aside in card/.slots/set-aside/O1000.1.
      O2000 is updated.
      Unchanged: O0001
      Passed over: O9001

      """
    expect read_file("card/O0007") == "%\r\n:7 (A)\r\n\r\nM99\r\n%\r\n"
    expect read_file("card/O1000") == tape_of(squashed_groove)
    expect read_file("card/.slots/set-aside/O1000.1") == deeper_groove.replace("19.5", "19.6")
    expect read_file("usb/ALL-PROG.TXT") == memory and read_file("card/O9001") is none
    expect (contents("jobs"), read_file("card/O0001")) == before
  })
}

test "a receive that's refused changes nothing, and names the file or the number" with scenarios {
  in_the_shop(() => {
    _ = succeed("load shaft")
    write_file("card/first.nc", tape_of("O0007\nM99\n{squashed_groove}"))
    write_file("usb/cut.nc", "%\nO0008\nG01X")
    write_file("usb/face.nc", tape_of("O2000(OTHER)\nM99"))
    write_file("usb/other.nc", deeper_groove.replace("19.5", "19.4"))
    before = all_files()
    (arguments, exit_code, named) = each(
      ("usb/cut.nc", 1, "usb/cut.nc"),
      ("usb/face.nc", 1, "--accept O2000"),
      ("usb/other.nc", 1, "O1000"),
      ("card/O2000", 1, "card/O2000"),
      ("--decline 8", 1, "O0008"),
      ("--accept 7 --decline 7", 2, "both"),
      ("usb/missing.nc", 3, "usb/missing.nc"),
    )
    outcome = slots("receive card/first.nc {arguments}")
    expect outcome.exit_code == exit_code and outcome.stderr.contains(named)
    expect outcome.stdout == "" and all_files() == before
  })
}

test "a receive writes neither through a link nor over a folder" with scenarios {
  in_the_shop(() => {
    _ = succeed("load shaft")
    name = each("O1000", "O0007")
    write_file("card/{name}", "")
    each(StandIn.all).take_the_place_of(name)
    write_file("usb/all.nc", tape_of("O0007\nM99\n{squashed_groove}"))
    before = all_files()
    expect slots("receive usb/all.nc").stderr.contains("{name} isn't an ordinary file")
    expect all_files() == before
    expect succeed("receive usb/all.nc --decline {name}").ends_with("Passed over: {name}\n")
  })
}

test "a title that a receive accepted is still asked about by the unload" with scenarios {
  in_the_shop(() => {
    _ = succeed("load shaft")
    main_host().edit_disk(disk => { disk.supports_swaps = each(true, false) })
    write_file("usb/face.nc", tape_of("O2000(OTHER)\nM99"))
    expect succeed("receive usb/face.nc --accept 2000") == "O2000 is updated.\n"
    expect slots("unload shaft").stdout.starts_with("O2000 has a different title")
  })
}

test "an edit that arrives during a receive isn't replaced" with scenarios {
  set_time_limit(120s)
  in_the_shop(() => {
    _ = succeed("load shaft --main 1000")
    write_file("usb/O1000.NC", tape_of(squashed_groove))
    operation = each(1..=120)
    late = "%\nO1000 {groove.replace("X20.", "X19.")}\n%\n"
    (_, sent) = sim.pause_at_file_operation(
      operation,
      1m,
      () => slots("receive usb/O1000.NC"),
      _ => write_file("card/O1000", late),
    )

    if operation == 120 { expect sent is none }  // So no operation was left out.
    if sent is not none {
      expect [read_file("card/O1000"), read_file("card/.slots/set-aside/O1000.1")].has(late)
    }
  })
}

test "named files that are directly in the transfer folder move, in the order given"
    with scenarios {
  in_the_shop(() => {
    _ = succeed("load shaft")
    sent = "\0\0%\r\n{squashed_groove}\r\n%\u{14}"
    paths = ["card/z.nc", "card/sub/O1000", "usb/z.nc", "card/a.bak", "card/.hidden"]
    for path in paths { write_file(path, sent) }
    write_file("card/.slots/received/z.nc.1", sent)
    write_file("card/.slots/received/z.nc.3", "older")
    expect succeed("receive {paths.join(" ")} usb/../card/z.nc") == """
      O1000 is updated.
      z.nc is moved to card/.slots/received/z.nc.2.
      a.bak is moved to card/.slots/received/a.bak.1.
      .hidden is moved to card/.slots/received/.hidden.1.

      """
    expect paths.map(path => read_file(path) == sent) == [false, true, true, false, false]
    expect read_file("card/.slots/received/z.nc.2") == sent
    expect succeed("unload shaft").starts_with("O1000 came home")
  })
}

test "a file in the transfer folder is known by a link to it, or in another case" with scenarios {
  in_the_shop(() => {
    _ = succeed("load shaft")
    write_file("card/ALL-PROG.TXT", tape_of(squashed_groove))
    write_file("card/latest", "")
    replace_with_link("latest", "ALL-PROG.TXT")
    main_host().edit_disk(disk => { disk.ignores_case = true })
    expect succeed("receive card/{each("latest", "all-prog.txt")}")
      == "O1000 is updated.\nALL-PROG.TXT is moved to card/.slots/received/ALL-PROG.TXT.1.\n"
  })
}

test "a named file that's sent again during a receive is either received or left" with scenarios {
  set_time_limit(120s)
  in_the_shop(() => {
    write_file("card/ALL", tape_of("O0007\nX1\nM99"))
    operation = each(1..=120)
    late = tape_of("O0007\nX2\nM99")
    (_, sent) = sim.pause_at_file_operation(
      operation,
      1m,
      () => slots("receive card/ALL"),
      _ => write_file("card/ALL", late),
    )

    if operation == 120 { expect sent is none }  // So no operation was left out.
    if sent is not none {
      expect [read_file("card/O0007"), read_file("card/ALL")].has(late)
    }
  })
}

test "the operator's own program is updated, until somebody changes its file" with scenarios {
  in_the_shop(() => {
    expect receive_text("O0500(A)\nX1\nM99").stdout == "O0500 is new.\n"
    _ = succeed("load shaft")
    _ = succeed("unload shaft")
    expect receive_text("O500 (A)\nX 1\nM99").stdout == "Unchanged: O0500\n"
    expect receive_text("O0500(B)\nX2\nM99").stdout
      == "O0500 is updated.\nThe earlier O0500 is set aside in card/.slots/set-aside/O0500.1.\n"
    first = tape_of("O0500(A)\nX1\nM99")
    expect read_file("card/.slots/set-aside/O0500.1") == first

    changed = each(first, tape_of("O0500(B)\nX3\nM99"), tape_of("O0500 (B)\nX2\nM99"), "")
    write_file("card/O0500", changed)
    outcome = receive_text("O0500(B)\nX4\nM99")
    expect outcome.exit_code == 1 and outcome.stderr.contains("O0500")
    expect read_file("card/O0500") == changed

    scenarios.remove_file("card/O0500")
    expect receive_text("O0500(B)\nX4\nM99").stdout == "O0500 is new.\n"
  })
}

test "the operator's own program keeps its number and its helpers" with scenarios {
  in_the_shop(() => {
    _ = succeed("load shaft")
    expect receive_text("O0002\nM98P2000\nM30").stdout == "O0002 is new.\n"
    expect succeed("load bush").ends_with("Send to the lathe: O0003 O1001\n")
    expect succeed("unload shaft").starts_with("Kept, since other programs call them: O2000\n")
    expect read_file("card/O0002") == tape_of("O0002\nM98P2000\nM30")
  })
}

test "a day on which the control sends its whole memory, without spaces" with scenarios {
  on_an_empty_machine(() => {
    shaft = "%\nO0001 (SHAFT)\nG00 X52. Z2.\n\nG96 S180\nG01 X50. F0.2\nM98 P1000\nM30\n%\n"
    write_file("card/.keep", "")
    write_file("jobs/shaft/shaft.nc", shaft.replace("\n", "\r\n"))
    write_file("jobs/shaft/groove.nc", "%\nO1000 (GROOVE)\nG01 X20.\nM99\n%\n")
    write_file(
      "jobs/bush/bush.nc",
      "%\nO1 (BUSH)\nG01 X30.\nM98 P2000\nM30\nO2000 (GROOVE)\nG01 X20.\nM99\n%\n",
    )
    bush = contents("jobs/bush")
    expect succeed("load shaft bush") == """
      shaft
                LATHE  HOME   FILE       TITLE   NOTES
        run     O0001  O0001  shaft.nc   SHAFT
        helper  O1000  O1000  groove.nc  GROOVE  shared with bush

      bush
                LATHE  HOME   FILE     TITLE   NOTES
        run     O0002  O0001  bush.nc  BUSH
        helper  O1000  O2000  bush.nc  GROOVE  shared with shaft

      Send to the lathe: O0001 O0002 O1000

      """

    memory = tape_of(
      [
        "O0001(SHAFT)\nG00X52.Z2.\nG96S180\nG01X49.98F0.2\nM98P500\nM98P1000\nM30",
        "O0002(BUSH)\nG01X30.\nM98P1000\nM30",
        "O0500(CHAMFER)\nG01U1.W-0.5\nM99",
        "O1000(GROOVE)\nG01X20.\nM99",
        "O9001(PROBE)\nG65P#100\nM99",
      ].join("\n\n")
    )
    write_file("card/ALL-PROG.TXT", memory)
    expect succeed("receive card/ALL-PROG.TXT") == """
      O0001 is updated.
      O0500 is new.
      Unchanged: O0002 O1000
      Passed over: O9001
      ALL-PROG.TXT is moved to card/.slots/received/ALL-PROG.TXT.1.

      """

    write_file("card/O0002", "%\r\nO0002(BUSH)\r\nG01X30.\r\nM98P1000\r\nM30\r\n%\r\n")
    expect succeed("sheet") == """
      shaft
                LATHE  HOME   FILE       TITLE   NOTES
        run     O0001  O0001  shaft.nc   SHAFT   EDITED
        helper  O1000  O1000  groove.nc  GROOVE  shared with bush

      bush
                LATHE  HOME   FILE     TITLE   NOTES
        run     O0002  O0001  bush.nc  BUSH
        helper  O1000  O2000  bush.nc  GROOVE  shared with shaft

      """

    later = memory
      .replace("49.98", "49.97")
      .replace("BUSH", "FLANGE")
      .replace("W-0.5", "W-0.6")
      .replace("X20.", "X19.5")
    write_file("card/ALL-PROG.TXT", later)
    retitled = slots("receive card/ALL-PROG.TXT")
    expect retitled.exit_code == 1 and retitled.stdout == "" and retitled.stderr.contains("O0002")
    expect succeed("receive card/ALL-PROG.TXT --decline 2") == """
      O0001 is updated.
      The earlier O0001 is set aside in card/.slots/set-aside/O0001.1.
      O0500 is updated.
      The earlier O0500 is set aside in card/.slots/set-aside/O0500.1.
      O1000 is updated.
      Passed over: O0002 O9001
      ALL-PROG.TXT is moved to card/.slots/received/ALL-PROG.TXT.2.

      """
    expect succeed("unload shaft", input: "y\n") == """
      O1000 is a shared helper, and has been edited:
      @@ -1,3 +1,3 @@
       O1000 (GROOVE)
      -G01 X20.
      +G01X19.5
       M99
      Take this edit home to shaft? [y/n]
      O0001 came home as O0001, in shaft/shaft.nc.
      O1000 came home as O1000, in shaft/groove.nc.
      O0500 came home as O0500, in shaft/O0500.
      The earlier shaft/groove.nc is kept as shaft/groove.nc.1.bak.
      The earlier shaft/shaft.nc is kept as shaft/shaft.nc.1.bak.
      O1000 stays on the lathe with its edit, since others need it.
      shaft is unloaded.
      Delete from the lathe: O0001

      """
    expect succeed("unload bush --decline 1000") == """
      The edit to O1000 is set aside in card/.slots/set-aside/O1000.1.
      bush is unloaded.
      Delete from the lathe: O0002 O1000

      """

    edited = shaft.replace("G01 X50. F0.2", "G01X49.97F0.2\nM98P500")
    expect read_file("jobs/shaft/shaft.nc") == edited.replace("\n", "\r\n")
    expect contents("jobs/bush") == bush

    write_file("card/trial.nc", "%\nO0600 (TRIAL)\nG01 X10.\nM30\n%\n")
    write_file("usb/O0600.NC", "%\nO0600(TRIAL)\nG1X10.\nM30\n%\n")
    clash = slots("receive usb/O0600.NC")
    expect clash.exit_code == 1 and clash.stdout == "" and clash.stderr.contains("trial.nc")
  })
}

test "whatever fails, a receive loses no edit and nothing that was sent, and can be run again"
    with scenarios {
  set_time_limit(120s)
  in_the_shop(() => {
    _ = succeed("load shaft")
    _ = receive_text("O0500\nX1\nM99")
    write_file("card/O1000", deeper_groove)

    // These replace an untouched file, a new one, the operator's own, and an edited one.
    programs = ["O0001(SHAFT)\nM30", "O0007\nM99", "O0500\nX2\nM99", "O1000(GROOVE)\nX3\nM99"]
    memory = tape_of(programs.join("\n") + "\nO9001\nM99")
    path = each("card/ALL", "usb/ALL")
    write_file(path, memory)
    earlier = contents("card")

    simulate(() => { _ = slots("receive {path}") })
    expect [read_file(path), read_file("card/.slots/received/ALL.1")].has(memory)
    for program in programs {
      file = "card/{program[..5]}"
      expect read_file(file) == tape_of(program) or read_file(file) == earlier.get(file)
    }

    if read_file(path) is not none { _ = succeed("receive {path}") }
    scenarios.power_loss()
    for program in programs { expect read_file("card/{program[..5]}") == tape_of(program) }
    for name in ["O0500", "O1000"] {
      expect read_file("card/.slots/set-aside/{name}.1") == earlier["card/{name}"]
    }

    expect [read_file(path), read_file("card/.slots/received/ALL.1")].has(memory)

    // If the sync of its move failed, the power cut may have put the named file back.
    if read_file("card/ALL") is not none {
      expect succeed("receive card/ALL").starts_with("Unchanged")
    }

    expect receive_text("O0007\nX4\nM99\nO0500\nX4\nM99").exit_code == 0
  })
}

test "a receive and another run at once act as if one came after the other" with scenarios {
  set_time_limit(120s)
  in_the_shop(() => {
    _ = succeed("load shaft --main 1000")
    write_file("card/first.nc", tape_of("O0001\nX1\nM99\n{squashed_groove}"))
    write_file("usb/second.nc", tape_of("O0001\nX2\nM99"))
    other = each("receive usb/second.nc", "load bush", "unload shaft")
    check_concurrent(command_line("receive card/first.nc"), command_line(other), busy: [
      "another run",
    ])
  })
}

test "a day on which the office corrects a job that's loaded" with scenarios {
  on_an_empty_machine(() => {
    write_file("card/.keep", "")
    write_file("jobs/shaft/shaft.nc", tape_of("O0001 (SHAFT)\nG01 X50. F0.2\nM98 P1000\nM30"))
    write_file("jobs/shaft/groove.nc", tape_of("O1000 (GROOVE)\nG01 X20.\nM99"))
    write_file("jobs/bush/bush.nc", tape_of("O0001 (BUSH)\nG01 X30. F0.2\nM98 P1000\nM30"))
    write_file("jobs/bush/bore.nc", tape_of("O1000 (BORE)\nG01 X12.\nM99"))
    shaft_sheet = """
      shaft
                LATHE  HOME   FILE       TITLE   NOTES
        run     O0001  O0001  shaft.nc   SHAFT
        helper  O1000  O1000  groove.nc  GROOVE

      """
    expect succeed("load shaft bush") == """
      {shaft_sheet}
      bush
                LATHE  HOME   FILE     TITLE  NOTES
        run     O0002  O0001  bush.nc  BUSH
        helper  O1001  O1000  bore.nc  BORE

      Send to the lathe: O0001 O0002 O1000 O1001

      """

    write_file("jobs/bush/bush.nc", "%\r\nO1 (BUSH)\r\n\r\nG01X30.F0.2\r\nM98P1000\r\nM30\r\n%\r\n")
    respelled = all_files()
    expect succeed("refresh bush") == "bush is up to date.\n" and all_files() == respelled

    revised = tape_of("O0001 (BUSH REV B)\nG01 X30. F0.15\nG04 P1000\nM98 P21000\nM30")
    write_file("jobs/bush/bush.nc", revised)
    write_file("jobs/bush/bore.nc", tape_of("O1000 (BORE)\nG01 X12.02\nM99"))
    expect succeed("refresh bush") == """
      O0002 is refreshed from bush/bush.nc.
      O1001 is refreshed from bush/bore.nc.
      Send to the lathe: O0002 O1001

      """
    expect succeed("sheet") == """
      {shaft_sheet}
      bush
                LATHE  HOME   FILE     TITLE       NOTES
        run     O0002  O0001  bush.nc  BUSH REV B
        helper  O1001  O1000  bore.nc  BORE

      """

    shaft = tape_of("O0001 (SHAFT)\nG01 X50. F0.2\nM98 P1000\nM98 P2000\nM30")
    write_file("jobs/shaft/shaft.nc", shaft)
    write_file("jobs/shaft/groove.nc", tape_of("O1000 (GROOVE)\nG01 X19.8\nM99"))
    write_file("jobs/shaft/chamfer.nc", tape_of("O2000 (CHAMFER)\nG01 U1. W-0.5\nM99"))
    problem = "O0001 in shaft/shaft.nc calls O2000, which isn't loaded for shaft"
    expect slots("refresh shaft")
      == refused("{problem}. To send it, unload the job and load it again")

    bush = "O0002(BUSH REV B)\nG01X30.F0.15\nG04P1000\nM98P21001\nM30"
    memory = [
      "O0001(SHAFT)\nG01X50.F0.2\nM98P1000\nM30",
      bush,
      "O1000(GROOVE)\nG01X20.\nM99",
      "O1001(BORE)\nG01X12.02\nM99",
    ]
    expect receive_text(memory.join("\n\n")).stdout == "Unchanged: O0001 O0002 O1000 O1001\n"

    write_file("card/O0002", tape_of(bush.replace("X30.", "X29.98")))
    expect succeed("unload bush", input: "y\n") == """
      O0002 was refreshed, and this edit may undo that:
      @@ -1,4 +1,4 @@
       O0002 (BUSH REV B)
      -G01 X30. F0.15
      +G01X29.98F0.15
       G04 P1000
       M98 P21001
      Take this edit home to bush? [y/n]
      O0002 came home as O0001, in bush/bush.nc.
      The earlier bush/bush.nc is kept as bush/bush.nc.1.bak.
      bush is unloaded.
      Delete from the lathe: O0002 O1001

      """
    expect read_file("jobs/bush/bush.nc") == revised.replace("G01 X30. F0.15", "G01X29.98F0.15")
    expect slots("refresh bush") == refused("bush isn't loaded")
  })
}

test "a refresh that's refused changes nothing, and names the job or the home number"
    with scenarios {
  in_the_shop(() => {
    _ = succeed("load shaft bush")
    write_file("card/O1001", tape_of("O1001 (BORE)\nG04 P900\nM99"))
    change_file("jobs/bush/main.nc", "M30", "M02")
    (job, from, to, named) = each(
      ("nut", "M99", "M99", "nut isn't loaded"),
      ("bush", "O1000", "O1500", "no O1000"),
      ("bush", "O2000", "O1000", "O1000 more than once"),
      ("bush", "G04 P1000", "M98 P#1", "O1000 in bush/subs.nc, line 3"),
      ("bush", "G04 P1000", "M98 P1001", "calls O1001"),
      ("bush", "G04 P1000", "G04 P1100", "O1000 in bush/subs.nc and the lathe's O1001"),
      ("bush", "F0.1", "F0.2", "O2000 in bush/subs.nc has changed, but another job's"),
    )
    change_file("jobs/bush/subs.nc", from, to)
    before = all_files()
    outcome = slots("refresh {job}")
    expect outcome.exit_code == 1 and outcome.stderr.contains(named)
    expect outcome.stdout == "" and all_files() == before
  })
}

test "a refresh writes neither through a link nor over a folder" with scenarios {
  in_the_shop(() => {
    _ = succeed("load shaft")
    change_file("jobs/shaft/groove.nc", "F0.1", "F0.2")
    each(StandIn.all).take_the_place_of("O1000")
    before = all_files()
    expect slots("refresh shaft").exit_code == 1 and all_files() == before
  })
}

test "a change that's been made at the lathe too is no longer an edit once it's refreshed"
    with scenarios {
  in_the_shop(() => {
    _ = succeed("load shaft")
    main_host().edit_disk(disk => { disk.supports_swaps = each(true, false) })
    write_file("card/O1000", tape_of(squashed_groove))
    scenarios.remove_file("jobs/shaft/groove.nc")
    write_file("jobs/shaft/deeper.nc", deeper_groove)
    expect succeed("refresh shaft/")
      == "O1000 is refreshed from shaft/deeper.nc.\nSend to the lathe: O1000\n"
    expect succeed("sheet").contains("O1000  O1000  deeper.nc  GROOVE\n")
    expect read_file("card/O1000") == deeper_groove
  })
}

test "a helper that's no longer called stays until the job is unloaded" with scenarios {
  in_the_shop(() => {
    _ = succeed("load shaft")
    change_file("jobs/shaft/main.nc", "M98 P2000\n", "")
    expect succeed("refresh shaft").ends_with("Send to the lathe: O0001\n")
    _ = succeed("load bush")
    _ = succeed("unload bush")
    expect read_file("card/O2000") is not none
    expect succeed("unload shaft").ends_with("Delete from the lathe: O0001 O1000 O2000\n")
  })
}

// The office has changed all three of the shaft's programs, and one's file has gone from the card.
fn correct_the_shaft() {
  _ = succeed("load shaft")
  scenarios.remove_file("card/O1000")
  change_file("jobs/shaft/main.nc", "SHAFT", "SHAFT B")
  change_file("jobs/shaft/groove.nc", "F0.1", "F0.2")
  change_file("jobs/shaft/face.nc", "X-1.", "X-2.")
}

test "whatever fails, a job is wholly refreshed or not at all, and it can be run again"
    with scenarios {
  set_time_limit(120s)
  in_the_shop(() => {
    correct_the_shaft()
    main_host().edit_disk(disk => { disk.supports_swaps = each(true, false) })
    home = contents("jobs")
    before = (succeed("sheet"), contents("card"))
    var refreshed = contents("card")
    for (number, file) in [("O0001", "main.nc"), ("O1000", "groove.nc"), ("O2000", "face.nc")] {
      refreshed["card/{number}"] = home["jobs/shaft/{file}"]
    }

    simulate(() => { _ = slots("refresh shaft") })

    // A sheet syncs nothing, so a power cut may yet undo the killed refresh that it shows.
    if each(true, false) {
      sheet = succeed("sheet")
      is_done = sheet.contains("SHAFT B") and not sheet.contains("EDITED")
      expect if is_done {
        contents("card") == refreshed
      } else {
        (sheet, contents("card")) == before
      }
    }

    _ = succeed("refresh shaft")
    scenarios.power_loss()
    expect succeed("refresh shaft") == "shaft is up to date.\n"
    expect contents("card") == refreshed and contents("jobs") == home
  })
}

test "a card that fills up is left without half a refresh" with scenarios {
  in_the_shop(() => {
    correct_the_shaft()
    change_file("jobs/shaft/face.nc", "M99", "{"G01 X1.\n".repeat(2000)}M99")
    before = contents("card")
    main_host().edit_disk(disk => { disk.free_bytes = 24_000 })
    expect slots("refresh shaft").exit_code == 3
    expect contents("card") == before
  })
}

test "an edit that arrives during a refresh isn't replaced" with scenarios {
  set_time_limit(120s)
  in_the_shop(() => {
    correct_the_shaft()
    before = contents("card")
    operation = each(1..=250)
    late = tape_of("O2000 (FACE)\nG01 X-3.\nM99")
    (outcome, sent) = sim.pause_at_file_operation(
      operation,
      1m,
      () => slots("refresh shaft"),
      _ => write_file("card/O2000", late),
    )

    if operation == 250 { expect sent is none }  // So no operation was left out.
    if sent is not none { expect read_file("card/O2000") == late }
    if outcome.exit_code != 0 {
      expect read_file("card/O0001") == before["card/O0001"] and read_file("card/O1000") is none
    }
  })
}

test "a refresh and another run at once act as if one came after the other" with scenarios {
  set_time_limit(120s)
  in_the_shop(() => {
    _ = succeed("load shaft")
    change_file("jobs/shaft/groove.nc", "F0.1", "F0.2")
    other = each("refresh shaft", "load bush", "unload shaft")
    check_concurrent(command_line("refresh shaft"), command_line(other), busy: ["another run"])
  })
}

test "a refresh doesn't send the half of a program that's above a mistyped G00" with scenarios {
  with_two_mains(() => {
    lost_end = "O0010 in bush/bush.nc no longer has an M30, M02 or M99, so it may be cut short"
    (typo, message): (Str, Text) = each(
      ("O00", "bush/bush.nc, line 4: the program's number isn't from 1 to 9999"),
      ("O01", "{lost_end}. If that's meant, unload the job and load it again"),
    )
    write_file("jobs/bush/bush.nc", bush_text.replace("F0.2", "F0.1").replace("G00", typo))
    expect_refusal("refresh bush", message)
  })
}

test "a memory from before a refresh doesn't undo it unasked" with scenarios {
  with_two_mains(() => {
    correct_the_bush()
    write_file("usb/ALL-PROG.TXT", old_memory)
    expect_refusal(
      "receive usb/ALL-PROG.TXT",
      "O0010 was refreshed, and this edit may undo that: give --accept O0010 or --decline O0010",
    )

    // That yes doesn't answer the unload's question.
    expect succeed("receive usb/ALL-PROG.TXT --accept 10").ends_with("O0010 is updated.\n")
    expect succeed("unload bush", input: "n\n") == """
      O0010 was refreshed, and this edit may undo that:
      @@ -1,4 +1,4 @@
       O0010 (BUSH)
      -G01 X30. F0.1
      +G01X30.F0.2
       G00 X100.
       M30
      Take this edit home to bush? [y/n]
      The edit to O0010 is set aside in card/.slots/set-aside/O0010.1.
      bush is unloaded.
      Delete from the lathe: O0010

      """
    expect read_file("jobs/bush/bush.nc") == bush_text.replace("F0.2", "F0.1")
  })
}

test "an edit that's received from a copy of a file on the card goes home" with scenarios {
  with_two_mains(() => {
    for path in ["card/ALL-PROG.TXT", "usb/ALL-PROG.TXT"] { write_file(path, old_memory) }
    expect succeed("receive usb/ALL-PROG.TXT") == "O0001 is updated.\nUnchanged: O0010\n"
    expect read_file("card/ALL-PROG.TXT") == old_memory

    scenarios.remove_file("card/ALL-PROG.TXT")
    _ = succeed("unload shaft")
    expect read_file("jobs/shaft/shaft.nc") == tape_of("O0001 (SHAFT)\nG01X49.98\nM30")
  })
}

test "a received program isn't joined to the one above by XOFF and XON, or by having a name"
    with scenarios {
  with_two_mains(() => {
    shaft = "O0001(SHAFT)\nG01X50.\nM30"
    bush = "O0010(BUSH)\nG01X30.F0.2\nG00X100.\nM30"
    (programs, line_number) = each(
      ("{shaft}\n\u{13}\u{11}{bush.replace("X30.", "X29.9")}", 5),
      ("{shaft}\n{bush}\n<OP10>\nG01X20.\nM99", 9),
    )
    write_file("usb/CAPTURE.TXT", tape_of(programs))
    expect_refusal("receive usb/CAPTURE.TXT", "usb/CAPTURE.TXT, line {line_number}: {doubt}")
  })
}

test "a day with bad captures, slips in the office and an old memory" with scenarios {
  with_two_mains(() => {
    memory = old_memory.replace("X49.98", "X50.")
    write_file(
      "usb/CAPTURE.TXT",
      memory.replace("O0010", "\u{13}\u{11}O0010").replace("X30.", "X29.9"),
    )
    expect_refusal("receive usb/CAPTURE.TXT", "usb/CAPTURE.TXT, line 5: {doubt}")
    write_file("usb/NAMED.TXT", memory.replace("M30\n%", "M30\n<OP10>\nG01X20.\nM99\n%"))
    expect_refusal("receive usb/NAMED.TXT", "usb/NAMED.TXT, line 9: {doubt}")

    corrected = bush_text.replace("F0.2", "F0.1")
    for (typo, named) in [("O00", "line 4"), ("O01", "O0010")] {
      write_file("jobs/bush/bush.nc", corrected.replace("G00", typo))
      outcome = slots("refresh bush")
      expect outcome.exit_code == 1 and outcome.stdout == "" and outcome.stderr.contains(named)
    }

    write_file("jobs/bush/bush.nc", bush_text)
    correct_the_bush()
    write_file("usb/ALL-PROG.TXT", old_memory)
    stale = slots("receive usb/ALL-PROG.TXT")
    expect stale.exit_code == 1 and stale.stdout == "" and stale.stderr.contains("refreshed")

    write_file("card/ALL-PROG.TXT", old_memory)
    expect succeed("receive usb/ALL-PROG.TXT --decline 10")
      == "O0001 is updated.\nPassed over: O0010\n"
    expect read_file("card/O0001") == tape_of("O0001(SHAFT)\nG01X49.98\nM30")
    expect read_file("card/O0010") == corrected and read_file("card/ALL-PROG.TXT") == old_memory
  })
}
