// `slots refresh`. load.tests also tries it on files that are still being saved.
import server/scenarios { check_concurrent, main_host, read_file, write_file }
import ../model { contents }
import ./shop {
  StandIn, bush_text, change_file, command_line, deeper_groove, expect_refusal,
  expect_refusal_naming, in_the_shop, interrupt_at_each_operation, slots, squashed_groove, succeed,
  tape_of, with_two_mains,
}

test "a change that's been made at the lathe too is no longer an edit once it's refreshed"
    with scenarios {
  in_the_shop(() => {
    _ = succeed("load shaft")
    main_host().edit_disk(disk => { disk.supports_swaps = each(true, false) })
    write_file("card/O1000", tape_of(squashed_groove))
    scenarios.remove_file("jobs/shaft/groove.nc")
    write_file("jobs/shaft/deeper.nc", deeper_groove)
    expect succeed("refresh shaft/")
      == "O1000 is refreshed from shaft/deeper.nc.\nSend to the lathe: O1000\n"
    expect succeed("sheet").contains("O1000  O1000  deeper.nc  GROOVE\n")
    expect read_file("card/O1000") == deeper_groove
  })
}

test "a helper that's no longer called stays until the job is unloaded" with scenarios {
  in_the_shop(() => {
    _ = succeed("load shaft")
    change_file("jobs/shaft/main.nc", "M98 P2000\n", "")
    expect succeed("refresh shaft").ends_with("Send to the lathe: O0001\n")
    _ = succeed("load bush")
    _ = succeed("unload bush")
    expect read_file("card/O2000") is not none
    expect succeed("unload shaft").ends_with("Delete from the lathe: O0001 O1000 O2000\n")
  })
}

// Refusals

test "a refresh that's refused changes nothing, and names the job or the home number"
    with scenarios {
  in_the_shop(() => {
    _ = succeed("load shaft bush")
    write_file("card/O1001", tape_of("O1001 (BORE)\nG04 P900\nM99"))
    change_file("jobs/bush/main.nc", "M30", "M02")
    (job, from, to, named) = each(
      ("nut", "M99", "M99", "nut isn't loaded"),
      ("bush", "O1000", "O1500", "no O1000"),
      ("bush", "O2000", "O1000", "O1000 more than once"),
      ("bush", "G04 P1000", "M98 P#1", "O1000 in bush/subs.nc, line 3"),
      ("bush", "G04 P1000", "M98 P1001", "calls O1001"),
      ("bush", "G04 P1000", "G04 P1100", "O1000 in bush/subs.nc and the lathe's O1001"),
      ("bush", "F0.1", "F0.2", "O2000 in bush/subs.nc has changed, but another job's"),
    )
    change_file("jobs/bush/subs.nc", from, to)
    expect_refusal_naming("refresh {job}", named)
  })
}

test "a refresh writes neither through a link nor over a folder" with scenarios {
  in_the_shop(() => {
    _ = succeed("load shaft")
    change_file("jobs/shaft/groove.nc", "F0.1", "F0.2")
    each(StandIn.all).take_the_place_of("O1000")
    expect_refusal_naming("refresh shaft", "O1000")
  })
}

test "a refresh doesn't send the half of a program that's above a mistyped G00" with scenarios {
  with_two_mains(() => {
    lost_end = "O0010 in bush/bush.nc no longer has an M30, M02 or M99, so it may be cut short"
    (typo, message): (Str, Text) = each(
      ("O00", "bush/bush.nc, line 4: the program's number isn't from 1 to 9999"),
      ("O01", "{lost_end}. If that's meant, unload the job and load it again"),
    )
    write_file("jobs/bush/bush.nc", bush_text.replace("F0.2", "F0.1").replace("G00", typo))
    expect_refusal("refresh bush", message)
  })
}

// Failures, and runs at the same time

// The office has changed all three of the shaft's programs, and one's file has gone from the card.
fn correct_the_shaft() {
  _ = succeed("load shaft")
  scenarios.remove_file("card/O1000")
  change_file("jobs/shaft/main.nc", "SHAFT", "SHAFT B")
  change_file("jobs/shaft/groove.nc", "F0.1", "F0.2")
  change_file("jobs/shaft/face.nc", "X-1.", "X-2.")
}

test "whatever fails, a job is wholly refreshed or not at all, and it can be run again"
    with scenarios {
  set_time_limit(120s)
  in_the_shop(() => {
    correct_the_shaft()
    main_host().edit_disk(disk => { disk.supports_swaps = each(true, false) })
    home = contents("jobs")
    before = (succeed("sheet"), contents("card"))
    var refreshed = contents("card")
    for (number, file) in [("O0001", "main.nc"), ("O1000", "groove.nc"), ("O2000", "face.nc")] {
      refreshed["card/{number}"] = home["jobs/shaft/{file}"]
    }

    simulate(() => { _ = slots("refresh shaft") })

    // A sheet syncs nothing, so a power cut may yet undo the killed refresh that it shows.
    if each(true, false) {
      sheet = succeed("sheet")
      is_done = sheet.contains("SHAFT B") and not sheet.contains("EDITED")
      expect if is_done {
        contents("card") == refreshed
      } else {
        (sheet, contents("card")) == before
      }
    }

    _ = succeed("refresh shaft")
    scenarios.power_loss()
    expect succeed("refresh shaft") == "shaft is up to date.\n"
    expect contents("card") == refreshed and contents("jobs") == home
  })
}

test "a card that fills up is left without half a refresh" with scenarios {
  in_the_shop(() => {
    correct_the_shaft()
    change_file("jobs/shaft/face.nc", "M99", "{"G01 X1.\n".repeat(2000)}M99")
    before = contents("card")
    main_host().edit_disk(disk => { disk.free_bytes = 24_000 })
    expect slots("refresh shaft").exit_code == 3
    expect contents("card") == before
  })
}

test "a refresh and another run at once act as if one came after the other" with scenarios {
  set_time_limit(120s)
  in_the_shop(() => {
    _ = succeed("load shaft")
    change_file("jobs/shaft/groove.nc", "F0.1", "F0.2")
    other = each("refresh shaft", "load bush", "unload shaft")
    check_concurrent(command_line("refresh shaft"), command_line(other), busy: ["another run"])
  })
}

test "an edit that arrives during a refresh isn't replaced" with scenarios {
  set_time_limit(120s)
  in_the_shop(() => {
    correct_the_shaft()
    before = contents("card")
    late = tape_of("O2000 (FACE)\nG01 X-3.\nM99")
    run = interrupt_at_each_operation("refresh shaft", 250, () => write_file("card/O2000", late))
    if run.paused_at is not none { expect read_file("card/O2000") == late }
    if run.outcome.exit_code != 0 {
      expect read_file("card/O0001") == before["card/O0001"] and read_file("card/O1000") is none
    }
  })
}
