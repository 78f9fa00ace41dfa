// Days in the shop, each of which runs several commands in turn.
import server/scenarios { CommandResult, read_file, write_file }
import ../main { on_an_empty_machine }
import ../model { contents }
import ./shop {
  all_files, bush_text, correct_the_bush, doubt, expect_refusal, expect_refusal_naming, old_memory,
  receive_text, slots, succeed, tape_of, with_two_mains,
}

test "a day with a wrong program, a titled file and a computed call" with scenarios {
  on_an_empty_machine(() => {
    shaft = "%\nO0001 (SHAFT)\nG01 X50.\nM98 P1000\nM30\n%\n"
    write_file("card/.keep", "")
    write_file("jobs/shaft/shaft.nc", "SHAFT for Tanaka\n{shaft}")
    write_file("jobs/shaft/groove.nc", "%\nO1000 (GROOVE)\nG01 X20.\nM99\n%\n")
    write_file("jobs/bush/bush.nc", "%\nO0001 (BUSH)\nG01 X30.\nM30\n%\n")
    sheet = """
      shaft
                LATHE  HOME   FILE       TITLE   NOTES
        run     O0001  O0001  shaft.nc   SHAFT
        helper  O1000  O1000  groove.nc  GROOVE

      bush
             LATHE  HOME   FILE     TITLE  NOTES
        run  O0002  O0001  bush.nc  BUSH

      Send to the lathe: O0001 O0002 O1000

      """
    expect succeed("load shaft bush") == sheet

    write_file("card/O0001", shaft.replace("SHAFT", "FLANGE"))
    unanswered = slots("unload shaft")
    expect unanswered.exit_code == 1 and unanswered.stderr.contains("--accept")
    expect unanswered.stdout == """
      O0001 has a different title, and may be another program:
      @@ -1,3 +1,3 @@
      -O0001 (SHAFT)
      +O0001 (FLANGE)
       G01 X50.
       M98 P1000
      Take this edit home to shaft? [y/n]

      """
    expect succeed("unload shaft --accept 1") == """
      O0001 came home as O0001, in shaft/shaft.nc.
      The earlier shaft/shaft.nc is kept as shaft/shaft.nc.1.bak.
      shaft is unloaded.
      Delete from the lathe: O0001 O1000

      """
    expect read_file("jobs/shaft/shaft.nc.1.bak") == "SHAFT for Tanaka\n{shaft}"

    write_file("card/O0002", "%\nO0002 (BUSH)\nG01 X29.9\nM30\n%\n")
    write_file("jobs/bush/bush.nc.1.bak", "older\n")
    write_file("jobs/bush/bush.nc.3.bak", "older still\n")
    expect succeed("unload bush") == """
      O0002 came home as O0001, in bush/bush.nc.
      The earlier bush/bush.nc is kept as bush/bush.nc.2.bak.
      bush is unloaded.
      Delete from the lathe: O0002

      """

    write_file("card/O0500", "%\nO0500\n#1=1000\nM98 P#1\nM30\n%\n")
    expect succeed("load shaft bush") == sheet.replace("SHAFT", "FLANGE")
    expect succeed("unload shaft") == """
      O0500 has a computed call, so no helper is removed.
      Kept, since other programs call them: O1000
      shaft is unloaded.
      Delete from the lathe: O0001

      """

    write_file("card/O0500", "%\nO0500\n#1=1000\nG04 P#1\n(M98 P#1)\nM30\n%\n")
    expect succeed("unload bush") == "bush is unloaded.\nDelete from the lathe: O0002 O1000\n"
  })
}

test "a day on which the control sends its whole memory, without spaces" with scenarios {
  on_an_empty_machine(() => {
    shaft = "%\nO0001 (SHAFT)\nG00 X52. Z2.\n\nG96 S180\nG01 X50. F0.2\nM98 P1000\nM30\n%\n"
    write_file("card/.keep", "")
    write_file("jobs/shaft/shaft.nc", shaft.replace("\n", "\r\n"))
    write_file("jobs/shaft/groove.nc", "%\nO1000 (GROOVE)\nG01 X20.\nM99\n%\n")
    write_file(
      "jobs/bush/bush.nc",
      "%\nO1 (BUSH)\nG01 X30.\nM98 P2000\nM30\nO2000 (GROOVE)\nG01 X20.\nM99\n%\n",
    )
    bush = contents("jobs/bush")
    expect succeed("load shaft bush") == """
      shaft
                LATHE  HOME   FILE       TITLE   NOTES
        run     O0001  O0001  shaft.nc   SHAFT
        helper  O1000  O1000  groove.nc  GROOVE  shared with bush

      bush
                LATHE  HOME   FILE     TITLE   NOTES
        run     O0002  O0001  bush.nc  BUSH
        helper  O1000  O2000  bush.nc  GROOVE  shared with shaft

      Send to the lathe: O0001 O0002 O1000

      """

    memory = tape_of(
      [
        "O0001(SHAFT)\nG00X52.Z2.\nG96S180\nG01X49.98F0.2\nM98P500\nM98P1000\nM30",
        "O0002(BUSH)\nG01X30.\nM98P1000\nM30",
        "O0500(CHAMFER)\nG01U1.W-0.5\nM99",
        "O1000(GROOVE)\nG01X20.\nM99",
        "O9001(PROBE)\nG65P#100\nM99",
      ].join("\n\n")
    )
    write_file("card/ALL-PROG.TXT", memory)
    expect succeed("receive card/ALL-PROG.TXT") == """
      O0001 is updated.
      O0500 is new.
      Unchanged: O0002 O1000
      Passed over: O9001
      ALL-PROG.TXT is moved to card/.slots/received/ALL-PROG.TXT.1.

      """

    write_file("card/O0002", "%\r\nO0002(BUSH)\r\nG01X30.\r\nM98P1000\r\nM30\r\n%\r\n")
    expect succeed("sheet") == """
      shaft
                LATHE  HOME   FILE       TITLE   NOTES
        run     O0001  O0001  shaft.nc   SHAFT   EDITED
        helper  O1000  O1000  groove.nc  GROOVE  shared with bush

      bush
                LATHE  HOME   FILE     TITLE   NOTES
        run     O0002  O0001  bush.nc  BUSH
        helper  O1000  O2000  bush.nc  GROOVE  shared with shaft

      """

    later = memory
      .replace("49.98", "49.97")
      .replace("BUSH", "FLANGE")
      .replace("W-0.5", "W-0.6")
      .replace("X20.", "X19.5")
    write_file("card/ALL-PROG.TXT", later)
    expect_refusal_naming("receive card/ALL-PROG.TXT", "O0002")
    expect succeed("receive card/ALL-PROG.TXT --decline 2") == """
      O0001 is updated.
      The earlier O0001 is set aside in card/.slots/set-aside/O0001.1.
      O0500 is updated.
      The earlier O0500 is set aside in card/.slots/set-aside/O0500.1.
      O1000 is updated.
      Passed over: O0002 O9001
      ALL-PROG.TXT is moved to card/.slots/received/ALL-PROG.TXT.2.

      """
    expect succeed("unload shaft", input: "y\n") == """
      O1000 is a shared helper, and has been edited:
      @@ -1,3 +1,3 @@
       O1000 (GROOVE)
      -G01 X20.
      +G01X19.5
       M99
      Take this edit home to shaft? [y/n]
      O0001 came home as O0001, in shaft/shaft.nc.
      O1000 came home as O1000, in shaft/groove.nc.
      O0500 came home as O0500, in shaft/O0500.
      The earlier shaft/groove.nc is kept as shaft/groove.nc.1.bak.
      The earlier shaft/shaft.nc is kept as shaft/shaft.nc.1.bak.
      O1000 stays on the lathe with its edit, since others need it.
      shaft is unloaded.
      Delete from the lathe: O0001

      """
    expect succeed("unload bush --decline 1000") == """
      The edit to O1000 is set aside in card/.slots/set-aside/O1000.1.
      bush is unloaded.
      Delete from the lathe: O0002 O1000

      """

    edited = shaft.replace("G01 X50. F0.2", "G01X49.97F0.2\nM98P500")
    expect read_file("jobs/shaft/shaft.nc") == edited.replace("\n", "\r\n")
    expect contents("jobs/bush") == bush

    write_file("card/trial.nc", "%\nO0600 (TRIAL)\nG01 X10.\nM30\n%\n")
    write_file("usb/O0600.NC", "%\nO0600(TRIAL)\nG1X10.\nM30\n%\n")
    expect_refusal_naming("receive usb/O0600.NC", "trial.nc")
  })
}

test "a day on which the office corrects a job that's loaded" with scenarios {
  on_an_empty_machine(() => {
    write_file("card/.keep", "")
    write_file("jobs/shaft/shaft.nc", tape_of("O0001 (SHAFT)\nG01 X50. F0.2\nM98 P1000\nM30"))
    write_file("jobs/shaft/groove.nc", tape_of("O1000 (GROOVE)\nG01 X20.\nM99"))
    write_file("jobs/bush/bush.nc", tape_of("O0001 (BUSH)\nG01 X30. F0.2\nM98 P1000\nM30"))
    write_file("jobs/bush/bore.nc", tape_of("O1000 (BORE)\nG01 X12.\nM99"))
    shaft_sheet = """
      shaft
                LATHE  HOME   FILE       TITLE   NOTES
        run     O0001  O0001  shaft.nc   SHAFT
        helper  O1000  O1000  groove.nc  GROOVE

      """
    expect succeed("load shaft bush") == """
      {shaft_sheet}
      bush
                LATHE  HOME   FILE     TITLE  NOTES
        run     O0002  O0001  bush.nc  BUSH
        helper  O1001  O1000  bore.nc  BORE

      Send to the lathe: O0001 O0002 O1000 O1001

      """

    write_file("jobs/bush/bush.nc", "%\r\nO1 (BUSH)\r\n\r\nG01X30.F0.2\r\nM98P1000\r\nM30\r\n%\r\n")
    respelled = all_files()
    expect succeed("refresh bush") == "bush is up to date.\n" and all_files() == respelled

    revised = tape_of("O0001 (BUSH REV B)\nG01 X30. F0.15\nG04 P1000\nM98 P21000\nM30")
    write_file("jobs/bush/bush.nc", revised)
    write_file("jobs/bush/bore.nc", tape_of("O1000 (BORE)\nG01 X12.02\nM99"))
    expect succeed("refresh bush") == """
      O0002 is refreshed from bush/bush.nc.
      O1001 is refreshed from bush/bore.nc.
      Send to the lathe: O0002 O1001

      """
    expect succeed("sheet") == """
      {shaft_sheet}
      bush
                LATHE  HOME   FILE     TITLE       NOTES
        run     O0002  O0001  bush.nc  BUSH REV B
        helper  O1001  O1000  bore.nc  BORE

      """

    shaft = tape_of("O0001 (SHAFT)\nG01 X50. F0.2\nM98 P1000\nM98 P2000\nM30")
    write_file("jobs/shaft/shaft.nc", shaft)
    write_file("jobs/shaft/groove.nc", tape_of("O1000 (GROOVE)\nG01 X19.8\nM99"))
    write_file("jobs/shaft/chamfer.nc", tape_of("O2000 (CHAMFER)\nG01 U1. W-0.5\nM99"))
    problem = "O0001 in shaft/shaft.nc calls O2000, which isn't loaded for shaft"
    expect_refusal("refresh shaft", "{problem}. To send it, unload the job and load it again")

    bush = "O0002(BUSH REV B)\nG01X30.F0.15\nG04P1000\nM98P21001\nM30"
    memory = [
      "O0001(SHAFT)\nG01X50.F0.2\nM98P1000\nM30",
      bush,
      "O1000(GROOVE)\nG01X20.\nM99",
      "O1001(BORE)\nG01X12.02\nM99",
    ]
    expect receive_text(memory.join("\n\n")).stdout == "Unchanged: O0001 O0002 O1000 O1001\n"

    write_file("card/O0002", tape_of(bush.replace("X30.", "X29.98")))
    expect succeed("unload bush", input: "y\n") == """
      O0002 was refreshed, and this edit may undo that:
      @@ -1,4 +1,4 @@
       O0002 (BUSH REV B)
      -G01 X30. F0.15
      +G01X29.98F0.15
       G04 P1000
       M98 P21001
      Take this edit home to bush? [y/n]
      O0002 came home as O0001, in bush/bush.nc.
      The earlier bush/bush.nc is kept as bush/bush.nc.1.bak.
      bush is unloaded.
      Delete from the lathe: O0002 O1001

      """
    expect read_file("jobs/bush/bush.nc") == revised.replace("G01 X30. F0.15", "G01X29.98F0.15")
    expect_refusal("refresh bush", "bush isn't loaded")
  })
}

test "a day with bad captures, slips in the office and an old memory" with scenarios {
  with_two_mains(() => {
    memory = old_memory.replace("X49.98", "X50.")
    write_file(
      "usb/CAPTURE.TXT",
      memory.replace("O0010", "\u{13}\u{11}O0010").replace("X30.", "X29.9"),
    )
    expect_refusal("receive usb/CAPTURE.TXT", "usb/CAPTURE.TXT, line 5: {doubt}")
    write_file("usb/NAMED.TXT", memory.replace("M30\n%", "M30\n<OP10>\nG01X20.\nM99\n%"))
    expect_refusal("receive usb/NAMED.TXT", "usb/NAMED.TXT, line 9: {doubt}")

    corrected = bush_text.replace("F0.2", "F0.1")
    for (typo, named) in [("O00", "line 4"), ("O01", "O0010")] {
      write_file("jobs/bush/bush.nc", corrected.replace("G00", typo))
      expect_refusal_naming("refresh bush", named)
    }

    write_file("jobs/bush/bush.nc", bush_text)
    correct_the_bush()
    write_file("usb/ALL-PROG.TXT", old_memory)
    expect_refusal_naming("receive usb/ALL-PROG.TXT", "refreshed")

    write_file("card/ALL-PROG.TXT", old_memory)
    expect succeed("receive usb/ALL-PROG.TXT --decline 10")
      == "O0001 is updated.\nPassed over: O0010\n"
    expect read_file("card/O0001") == tape_of("O0001(SHAFT)\nG01X49.98\nM30")
    expect read_file("card/O0010") == corrected and read_file("card/ALL-PROG.TXT") == old_memory
  })
}

test "a day on which the office and the operator both edit a job" with scenarios {
  on_an_empty_machine(() => {
    shaft = tape_of(
      [
        "O0001 (SHAFT)\nG01 X50.\nG65 P9010\nM98 P1000\nM30",
        "O1000 (GROOVE)\nG01 X20.\nM99",
        "O2000 (OLD GROOVE)\nG01 X21.\nM99",
      ].join("\n")
    )
    bush = [
      "O0001 (BUSH OP1)\nG01 X30.\nM98 P0300\nM30",
      "O0002 (BUSH OP2)\nG01 X28.\nM30",
      "O0300 (GROOVE)\nG01 X20.\nM99",
    ]
    write_file("card/.keep", "")
    write_file("jobs/shaft/shaft.nc", shaft)
    write_file("jobs/bush/bush.nc", tape_of(bush.join("\n")))
    expect succeed("reserve 1-20 9000-9999")
      == "Reserved for the lathe's own programs: O0001-O0020 O9000-O9999\n"
    expect succeed("load shaft") == """
      shaft
                LATHE  HOME   FILE      TITLE   NOTES
        run     O0021  O0001  shaft.nc  SHAFT
        helper  O1000  O1000  shaft.nc  GROOVE

      shaft needs the lathe's own O9010.
      shaft doesn't call its O2000, so that stays at home.
      Send to the lathe: O0021 O1000

      """

    sheet = """
      shaft
                LATHE  HOME   FILE      TITLE   NOTES
        run     O0021  O0001  shaft.nc  SHAFT
        helper  O1000  O1000  shaft.nc  GROOVE  shared with bush

      bush
                LATHE  HOME   FILE     TITLE     NOTES
        run     O0022  O0001  bush.nc  BUSH OP1
        helper  O1000  O0300  bush.nc  GROOVE    shared with shaft

      """
    expect succeed("load bush --main 1")
      == "{sheet}\nbush doesn't call its O0002, so that stays at home.\nSend to the lathe: O0022\n"

    write_file("jobs/shaft/shaft.nc", shaft.replace("X20.", "X19.8"))
    expect_refusal_naming("refresh shaft", "another job")

    write_file("card/O0022", "%\nO0022 (BUSH OP1)\nG01 X2")
    expect succeed("sheet")
      == sheet.replace("OP1", "OP1  CHECK: its file has no closing %, so it may be cut short")

    memory = [
      "O0005(WARM UP)\nM03S500\nM30",
      "O0021(SHAFT)\nG01X49.98\nG65P9010\nM98P1000\nM30",
      "O0022(BUSH OP1)\nG01X30.\nM98P1000\nM30",
      "O1000(GROOVE)\nG01X20.\nM99",
    ]
    expect receive_text(memory.join("\n")) == CommandResult {
      stdout: """
        O0021 is updated.
        O0022 is updated.
        The earlier O0022 is set aside in card/.slots/set-aside/O0022.1.
        Unchanged: O1000
        Passed over: O0005

        """,
    }

    corrected = shaft.replace("X50.", "X50.02")
    write_file("jobs/shaft/shaft.nc", corrected)
    expect_refusal_naming("unload shaft", "both been edited")
    expect succeed("unload shaft --decline 21") == """
      The edit to O0021 is set aside in card/.slots/set-aside/O0021.1.
      shaft is unloaded.
      Delete from the lathe: O0021

      """
    expect contents("card").keys().sorted() == ["card/O0022", "card/O1000"]
    expect contents("jobs/shaft").values() == [corrected]
  })
}
