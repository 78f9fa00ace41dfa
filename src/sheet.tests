import ./dialect { Ending }
import ./refusal { Refusal }
import ./samples { lathe_with, load_text, send }

test "the sheet gives each job's numbers, and what has happened to them" {
  var lathe = lathe_with([])
  expect text(lathe) == "No jobs are loaded.\n"

  load_text(edit lathe, "shaft", "O1 (SHAFT)\nM98 P1000\nM30\nO1000 (溝入れ)\nX1\nM99")
  load_text(edit lathe, "bush", "O1\n(NO TITLE)\nM98 P20\nM30\nO20 (溝入れ)\nX1\nM99")
  send(edit lathe, "O0001", none)
  send(edit lathe, "O1000", "%\nO1000\nX2\nM99\n%")
  expect text(lathe) == """
    shaft
              LATHE  HOME   FILE    TITLE   NOTES
      run     O0001  O0001  all.nc  SHAFT   MISSING from the transfer folder
      helper  O1000  O1000  all.nc  溝入れ  shared with bush; EDITED

    bush
              LATHE  HOME   FILE    TITLE   NOTES
      run     O0002  O0001  all.nc
      helper  O1000  O0020  all.nc  溝入れ  shared with shaft; EDITED

    """
}

test "a later comment isn't the title of a program whose lines end in CR" {
  var lathe = lathe_with([])
  load_text(edit lathe, "shaft", "O1\rG00 X1. (ROUGH)\rM30\r")
  expect not text(lathe).contains("ROUGH")
}

table Line     | text: Str {
  empty        | ""
  comment      | "G00 X1. (ROUGH)"
  titled       | "O2 (GROOVE)"
  open_title   | "O3 (FACE"
  call         | "M98 P2"
  unclear_call | "M98 P#1"
  bad_header   | "O12345"
}

fn printed(file: Str) -> Text {
  var lathe = lathe_with([])
  load_text(edit lathe, "shaft", file) catch Refusal(reason) { return reason.message }
  text(lathe)
}

test "a job's sheet, or its refusal, is the same with any line ending" (lines: List<Line>) {
  written = ["O1"] + lines.map(line => copy line.text)
  expect printed(written.join(each(Ending.all).text)) == printed(written.join("\n"))
}
