// `slots receive`
import server/scenarios { check_concurrent, main_host, read_file, run_command, write_file }
import ../model { contents }
import ./shop {
  StandIn, bush_text, command_line, correct_the_bush, deeper_groove, doubt, expect_refusal,
  expect_refusal_naming, groove, in_the_shop, interrupt_at_each_operation, old_memory, receive_text,
  replace_with_link, slots, squashed_groove, succeed, tape_of, with_two_mains,
}

test "each program that's received gets its own file, and no job's folder is needed"
    with scenarios {
  in_the_shop(() => {
    _ = succeed("load shaft")
    write_file("card/O1000", deeper_groove.replace("19.5", "19.6"))
    scenarios.remove_file("card/O2000")
    before = (contents("jobs"), read_file("card/O0001"))
    memory = tape_of("O9001\nM99\n{squashed_groove}\nO0001(SHAFT)\nM98P1000\nM98P2000\nM30")
    write_file("usb/ALL-PROG.TXT", memory)
    write_file("usb/two.nc", "%\r\n:7 (A)\r\n\r\nM99\r\n\r\nO2000(FACE)\r\nM99\r\n%")
    expect run_command("--transfer card receive usb/ALL-PROG.TXT usb/two.nc").stdout == """
      O0007 is new.
      O1000 is updated.
      The earlier O1000 is set aside in card/.slots/set-aside/O1000.1.
      O2000 is updated.
      Unchanged: O0001
      Passed over: O9001

      """
    expect read_file("card/O0007") == "%\r\n:7 (A)\r\n\r\nM99\r\n%\r\n"
    expect read_file("card/O1000") == tape_of(squashed_groove)
    expect read_file("card/.slots/set-aside/O1000.1") == deeper_groove.replace("19.5", "19.6")
    expect read_file("usb/ALL-PROG.TXT") == memory and read_file("card/O9001") is none
    expect (contents("jobs"), read_file("card/O0001")) == before
  })
}

test "an edit that's received from a copy of a file on the card goes home" with scenarios {
  with_two_mains(() => {
    for path in ["card/ALL-PROG.TXT", "usb/ALL-PROG.TXT"] { write_file(path, old_memory) }
    expect succeed("receive usb/ALL-PROG.TXT") == "O0001 is updated.\nUnchanged: O0010\n"
    expect read_file("card/ALL-PROG.TXT") == old_memory

    scenarios.remove_file("card/ALL-PROG.TXT")
    _ = succeed("unload shaft")
    expect read_file("jobs/shaft/shaft.nc") == tape_of("O0001 (SHAFT)\nG01X49.98\nM30")
  })
}

test "named files that are directly in the transfer folder move, in the order given"
    with scenarios {
  in_the_shop(() => {
    _ = succeed("load shaft")
    sent = "\0\0%\r\n{squashed_groove}\r\n%\u{14}"
    paths = ["card/z.nc", "card/sub/O1000", "usb/z.nc", "card/a.bak", "card/.hidden"]
    for path in paths { write_file(path, sent) }
    write_file("card/.slots/received/z.nc.1", sent)
    write_file("card/.slots/received/z.nc.3", "older")
    expect succeed("receive {paths.join(" ")} usb/../card/z.nc") == """
      O1000 is updated.
      z.nc is moved to card/.slots/received/z.nc.2.
      a.bak is moved to card/.slots/received/a.bak.1.
      .hidden is moved to card/.slots/received/.hidden.1.

      """
    expect paths.map(path => read_file(path) == sent) == [false, true, true, false, false]
    expect read_file("card/.slots/received/z.nc.2") == sent
    expect succeed("unload shaft").starts_with("O1000 came home")
  })
}

test "a file in the transfer folder is known by a link to it, or in another case" with scenarios {
  in_the_shop(() => {
    _ = succeed("load shaft")
    write_file("card/ALL-PROG.TXT", tape_of(squashed_groove))
    write_file("card/latest", "")
    replace_with_link("latest", "ALL-PROG.TXT")
    main_host().edit_disk(disk => { disk.ignores_case = true })
    expect succeed("receive card/{each("latest", "all-prog.txt")}")
      == "O1000 is updated.\nALL-PROG.TXT is moved to card/.slots/received/ALL-PROG.TXT.1.\n"
  })
}

// The operator's own programs

test "the operator's own program is updated, until somebody changes its file" with scenarios {
  in_the_shop(() => {
    expect receive_text("O0500(A)\nX1\nM99").stdout == "O0500 is new.\n"
    _ = succeed("load shaft")
    _ = succeed("unload shaft")
    expect receive_text("O500 (A)\nX 1\nM99").stdout == "Unchanged: O0500\n"
    expect receive_text("O0500(B)\nX2\nM99").stdout
      == "O0500 is updated.\nThe earlier O0500 is set aside in card/.slots/set-aside/O0500.1.\n"
    first = tape_of("O0500(A)\nX1\nM99")
    expect read_file("card/.slots/set-aside/O0500.1") == first

    changed = each(first, tape_of("O0500(B)\nX3\nM99"), tape_of("O0500 (B)\nX2\nM99"), "")
    write_file("card/O0500", changed)
    write_file("usb/ALL-PROG.TXT", tape_of("O0500(B)\nX4\nM99"))
    expect_refusal_naming("receive usb/ALL-PROG.TXT", "O0500")

    scenarios.remove_file("card/O0500")
    expect receive_text("O0500(B)\nX4\nM99").stdout == "O0500 is new.\n"
  })
}

test "the operator's own program keeps its number and its helpers" with scenarios {
  in_the_shop(() => {
    _ = succeed("load shaft")
    expect receive_text("O0002\nM98P2000\nM30").stdout == "O0002 is new.\n"
    expect succeed("load bush").ends_with("Send to the lathe: O0003 O1001\n")
    expect succeed("unload shaft").starts_with("Kept, since other programs call them: O2000\n")
    expect read_file("card/O0002") == tape_of("O0002\nM98P2000\nM30")
  })
}

// Updates that need a yes

test "a title that a receive accepted is still asked about by the unload" with scenarios {
  in_the_shop(() => {
    _ = succeed("load shaft")
    main_host().edit_disk(disk => { disk.supports_swaps = each(true, false) })
    write_file("usb/face.nc", tape_of("O2000(OTHER)\nM99"))
    expect succeed("receive usb/face.nc --accept 2000") == "O2000 is updated.\n"
    expect slots("unload shaft").stdout.starts_with("O2000 has a different title")
  })
}

test "a memory from before a refresh doesn't undo it unasked" with scenarios {
  with_two_mains(() => {
    correct_the_bush()
    write_file("usb/ALL-PROG.TXT", old_memory)
    expect_refusal(
      "receive usb/ALL-PROG.TXT",
      "O0010 was refreshed, and this edit may undo that: give --accept O0010 or --decline O0010",
    )

    // That yes doesn't answer the unload's question.
    expect succeed("receive usb/ALL-PROG.TXT --accept 10").ends_with("O0010 is updated.\n")
    expect succeed("unload bush", input: "n\n") == """
      O0010 was refreshed, and this edit may undo that:
      @@ -1,4 +1,4 @@
       O0010 (BUSH)
      -G01 X30. F0.1
      +G01X30.F0.2
       G00 X100.
       M30
      Take this edit home to bush? [y/n]
      The edit to O0010 is set aside in card/.slots/set-aside/O0010.1.
      bush is unloaded.
      Delete from the lathe: O0010

      """
    expect read_file("jobs/bush/bush.nc") == bush_text.replace("F0.2", "F0.1")
  })
}

test "the help gives both reasons that an update needs a yes" with scenarios {
  in_the_shop(() => {
    expect succeed("receive --help").contains("has a new title or was refreshed")
  })
}

// Refusals

test "a receive that's refused changes nothing, and names the file or the number" with scenarios {
  in_the_shop(() => {
    _ = succeed("load shaft")
    write_file("card/first.nc", tape_of("O0007\nM99\n{squashed_groove}"))
    write_file("usb/cut.nc", "%\nO0008\nG01X")
    write_file("usb/face.nc", tape_of("O2000(OTHER)\nM99"))
    write_file("usb/other.nc", deeper_groove.replace("19.5", "19.4"))
    (arguments, exit_code, named) = each(
      ("usb/cut.nc", 1, "usb/cut.nc"),
      ("usb/face.nc", 1, "--accept O2000"),
      ("usb/other.nc", 1, "O1000"),
      ("card/O2000", 1, "card/O2000"),
      ("--decline 8", 1, "O0008"),
      ("--accept 7 --decline 7", 2, "both"),
      ("usb/missing.nc", 3, "usb/missing.nc"),
    )
    expect_refusal_naming("receive card/first.nc {arguments}", named, exit_code)
  })
}

test "a receive writes neither through a link nor over a folder" with scenarios {
  in_the_shop(() => {
    _ = succeed("load shaft")
    name = each("O1000", "O0007")
    write_file("card/{name}", "")
    each(StandIn.all).take_the_place_of(name)
    write_file("usb/all.nc", tape_of("O0007\nM99\n{squashed_groove}"))
    expect_refusal_naming("receive usb/all.nc", "{name} isn't an ordinary file")
    expect succeed("receive usb/all.nc --decline {name}").ends_with("Passed over: {name}\n")
  })
}

test "a received program isn't joined to the one above by XOFF and XON, or by having a name"
    with scenarios {
  with_two_mains(() => {
    shaft = "O0001(SHAFT)\nG01X50.\nM30"
    bush = "O0010(BUSH)\nG01X30.F0.2\nG00X100.\nM30"
    (programs, line_number) = each(
      ("{shaft}\n\u{13}\u{11}{bush.replace("X30.", "X29.9")}", 5),
      ("{shaft}\n{bush}\n<OP10>\nG01X20.\nM99", 9),
    )
    write_file("usb/CAPTURE.TXT", tape_of(programs))
    expect_refusal("receive usb/CAPTURE.TXT", "usb/CAPTURE.TXT, line {line_number}: {doubt}")
  })
}

// Failures, and runs at the same time

test "whatever fails, a receive loses no edit and nothing that was sent, and can be run again"
    with scenarios {
  set_time_limit(120s)
  in_the_shop(() => {
    _ = succeed("load shaft")
    _ = receive_text("O0500\nX1\nM99")
    write_file("card/O1000", deeper_groove)

    // These replace an untouched file, a new one, the operator's own, and an edited one.
    programs = ["O0001(SHAFT)\nM30", "O0007\nM99", "O0500\nX2\nM99", "O1000(GROOVE)\nX3\nM99"]
    memory = tape_of(programs.join("\n") + "\nO9001\nM99")
    path = each("card/ALL", "usb/ALL")
    write_file(path, memory)
    earlier = contents("card")

    simulate(() => { _ = slots("receive {path}") })
    expect [read_file(path), read_file("card/.slots/received/ALL.1")].has(memory)
    for program in programs {
      file = "card/{program[..5]}"
      expect read_file(file) == tape_of(program) or read_file(file) == earlier.get(file)
    }

    if read_file(path) is not none { _ = succeed("receive {path}") }
    scenarios.power_loss()
    for program in programs { expect read_file("card/{program[..5]}") == tape_of(program) }
    for name in ["O0500", "O1000"] {
      expect read_file("card/.slots/set-aside/{name}.1") == earlier["card/{name}"]
    }

    expect [read_file(path), read_file("card/.slots/received/ALL.1")].has(memory)

    // If the sync of its move failed, the power cut may have put the named file back.
    if read_file("card/ALL") is not none {
      expect succeed("receive card/ALL").starts_with("Unchanged")
    }

    expect receive_text("O0007\nX4\nM99\nO0500\nX4\nM99").exit_code == 0
  })
}

test "a receive and another run at once act as if one came after the other" with scenarios {
  set_time_limit(120s)
  in_the_shop(() => {
    _ = succeed("load shaft --main 1000")
    write_file("card/first.nc", tape_of("O0001\nX1\nM99\n{squashed_groove}"))
    write_file("usb/second.nc", tape_of("O0001\nX2\nM99"))
    other = each("receive usb/second.nc", "load bush", "unload shaft")
    check_concurrent(command_line("receive card/first.nc"), command_line(other), busy: [
      "another run",
    ])
  })
}

test "an edit that arrives during a receive isn't replaced" with scenarios {
  set_time_limit(120s)
  in_the_shop(() => {
    _ = succeed("load shaft --main 1000")
    write_file("usb/O1000.NC", tape_of(squashed_groove))
    late = "%\nO1000 {groove.replace("X20.", "X19.")}\n%\n"
    run = interrupt_at_each_operation(
      "receive usb/O1000.NC",
      120,
      () => write_file("card/O1000", late),
    )
    if run.paused_at is not none {
      expect [read_file("card/O1000"), read_file("card/.slots/set-aside/O1000.1")].has(late)
    }
  })
}

test "a named file that's sent again during a receive is either received or left" with scenarios {
  set_time_limit(120s)
  in_the_shop(() => {
    write_file("card/ALL", tape_of("O0007\nX1\nM99"))
    late = tape_of("O0007\nX2\nM99")
    run = interrupt_at_each_operation("receive card/ALL", 120, () => write_file("card/ALL", late))
    if run.paused_at is not none {
      expect [read_file("card/O0007"), read_file("card/ALL")].has(late)
    }
  })
}
