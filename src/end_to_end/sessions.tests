// Generated sessions of an operator and an office, which are checked against the model of the shop.
import server/scenarios { read_file, write_file }
import ../main { on_an_empty_machine }
import ../model {
  Drawing, Form, Layout, SheetRow, as_sent, contents, file_name, insert_at_home, insert_line,
  leader, lines_as_written, programs_in, reach, read_sheet, run_through, with_lines,
}
import ./shop { expect_refusal_naming, slots, succeed, tape_of }

type Part = axle | boss | cap

type Step =
  | load_or_unload(Part, confirms: Bool)
  | change_a_cut(row: u8)
  | add_a_call(row: u8, helper: u8, Form)
  | call_a_new_helper(row: u8, Form)
  | try_out(helper: u8?)  // Somebody else's program calls this helper from now on, or none.
  | try_a_computed_call
  | respell(row: u8)
  | send_the_memory(changed_row: u8?)
  | correct_at_home(row: u8, new_call: (u8, Form)?)

const trial_number = 500

// What the test remembers for itself, so that it needn't believe the ledger.
type Session {
  mains: List<Int>,                   // At home, by Part.
  strangers: Map<Int, Text> = Map(),  // The files that somebody else put on the card.
  edited: Set<Int> = Set(),
  cuts: List<Text> = [],               // Each is a line that the operator or the office added.
  run_by_past_jobs: Set<Int> = Set(),  // Those that are still on the card.
  refreshed: Set<Int> = Set(),         // So are these.
}

test "through any loads, edits, refreshes and unloads, each job runs what it should" (
  drawings: [Drawing; 2],
  cap_layout: Layout,
  steps: List<Step>,
  last_answers: [Bool; 3],
) with scenarios {
  set_time_limit(120s)
  on_an_empty_machine(() => {
    // The cap is the axle under other numbers, so there's always something to share.
    all = [copy drawings[0], copy drawings[1], drawings[0].laid_out(cap_layout)]
    var session = Session { mains: all.map(drawing => drawing.main()) }
    session.put_on_card(3, "(somebody else's)\nM30")
    for part in Part.all {
      all[Int(part)].write_to("jobs/{part.name}")
      session.load_or_unload(part, confirms: true)
    }

    for at, step in steps.first_items(10) { session.take_step(step, at) }

    // A no may be refused, if another edit calls the declined one. A yes never is.
    for confirms in [last_answers, [true; 3]] {
      for part in Part.all {
        if on_the_lathe(sheet_rows(), part) is not none {
          session.load_or_unload(part, confirms[Int(part)])
        }
      }
    }

    // Once the trial calls nothing, the next unload takes away the helpers that it kept.
    session.take_step(:try_out(none), at: 0)
    for _ in 0..2 { session.load_or_unload(:axle, confirms: true) }
    expect contents("card").size == session.strangers.size
  })
}

fn Session.take_step(edit self, step: Step, at: Int) {
  rows = sheet_rows().map(row => row.lathe)
  helpers = sheet_rows().filter(row => not row.is_main).map(row => row.lathe)
  match step {
    :load_or_unload(part, confirms) => @load_or_unload(part, confirms)
    :change_a_cut(row) => if one_of(rows, row) is some(number) {
      @cuts.push("G01 Z{at}.")
      @edit_program(number, "G01 Z{at}.")
    }
    :add_a_call(row, helper, form) => if one_of(rows, row) is some(caller)
        and one_of(helpers, helper) is some(callee) {
      @edit_program(caller, form.call(callee, width: 1 + at % 4))
    }
    :call_a_new_helper(row, form) => if one_of(rows, row) is some(caller) {
      on_card = programs_in("card")
      var free = 1
      while on_card.has(free) { free += 1 }
      @put_on_card(free, "G01 Y{at}.\nM99")
      @edit_program(caller, form.call(free, width: 1))
    }
    :try_out(helper) => {
      callee = if helper is some(choice) { one_of(helpers, choice) } else { none }
      @put_on_card(trial_number, if callee is some(number) { "M98 P{number}\nM30" } else { "M30" })
    }
    :try_a_computed_call => @put_on_card(trial_number, "M98 P#1\nM30")
    :respell(row) => if one_of(rows, row) is some(number) {
      write_file(file_name("card", number), tape_of(as_sent(number, programs_in("card")[number])))
    }
    :send_the_memory(row) => {
      @send_the_memory(if row is some(choice) { one_of(rows, choice) } else { none }, "G01Z{at}.")
    }
    :correct_at_home(row, new_call) => @correct_at_home(row, new_call, "G01 W{at}.")
  }
}

fn Session.put_on_card(edit self, number: Int, body: Str) {
  @strangers[number] = "%\nO{number}\n{body}\n%\n"
  write_file(file_name("card", number), @strangers[number])
}

fn Session.edit_program(edit self, number: Int, line: Str) {
  insert_line(number, line)
  @edited.add(number)
}

// The office adds a cut to a loaded program, and maybe a call to one of its job's helpers. It takes
// them out again if the refresh is refused.
fn Session.correct_at_home(edit self, choice: u8, new_call: (u8, Form)?, cut: Str) {
  rows = sheet_rows()
  row = rows.get(Int(choice) % max(rows.size, 1)) else return
  home = "jobs/{row.job}"
  own = rows.filter(other => other.job == row.job)
  var at_home = copy cut, on_card = copy cut
  helpers = own.filter(other => not other.is_main)
  if new_call is some((helper, form)) and not helpers.is_empty() {
    callee = helpers[Int(helper) % helpers.size]
    at_home += "\n{form.call(callee.home, width: 1)}"
    on_card += "\n{form.call(callee.lathe, width: 1)}"
  }

  home_before = contents(home)
  path = insert_at_home(home, row.home, at_home)
  (jobs, files, card) = (contents("jobs"), contents("card"), programs_in("card"))
  outcome = slots("refresh {row.job}")
  expect contents("jobs") == jobs

  // These are the other jobs' programs, and those that unloaded jobs have left.
  others = card.keys().filter(number => {
    rows.any(other => other.lathe == number and other.job != row.job)
      or not (@strangers.has(number) or own.any(other => other.lathe == number))
  })

  if @edited.has(row.lathe) or reach(card, others).has(row.lathe) {
    expect outcome.exit_code == 1 and contents("card") == files and sheet_rows() == rows
    write_file(path, home_before[path])
    return
  }

  number = "O{row.lathe.zero_pad(4)}"
  expect outcome.stdout
    == "{number} is refreshed from {path.trim_prefix("jobs/")}.\nSend to the lathe: {number}\n"
  expect as_sent(row.lathe, programs_in("card")[row.lathe])
    == as_sent(row.lathe, with_lines(card[row.lathe], on_card))
  expect sheet_rows() == rows and contents("card").size == files.size
  for file, text in files { expect file == "card/{number}" or read_file(file) == text }
  if not own.any(other => @edited.has(other.lathe)) {
    main_row = own.first_where(other => other.is_main) else panic("each job has a main")
    expect run_through(programs_in("card"), main_row.lathe)
      == run_through(programs_in(home), main_row.home)
  }

  @cuts.push(cut)
  @refreshed.add(row.lathe)
}

// The control sends all of its programs, of which one may have this new cut.
fn Session.send_the_memory(edit self, changed: Int?, cut: Str) {
  programs = programs_in("card")
  var expected = contents("card"), sent = List<Text>(), was_edited = false
  for number, text in programs {
    if number != changed {
      sent.push(as_sent(number, text))
      continue
    }

    sent.push(as_sent(number, text, [cut]))
    expected[file_name("card", number)] = tape_of(as_sent(number, text, [cut]))
    was_edited = @edited.has(number)
    @edited.add(number)
    @cuts.push(cut)
  }

  write_file("card/ALL-PROG.TXT", tape_of(sent.join("\n\n")))
  var command = "receive card/ALL-PROG.TXT"
  if changed is some(number) and @refreshed.has(number) {
    expect_refusal_naming(command, "O{number.zero_pad(4)} was refreshed")
    command += " --accept {number}"
  }

  report = succeed(command)
  expect contents("card") == expected and report.contains("is set aside") == was_edited
}

// Loads or unloads one job, and checks the rules that NOTES.md lists.
fn Session.load_or_unload(edit self, part: Part, confirms: Bool) {
  home = "jobs/{part.name}"
  rows = sheet_rows()
  others = Part.all.filter(other => other != part)
  others_before = others.map(other => (on_the_lathe(rows, other), contents("jobs/{other.name}")))

  if on_the_lathe(rows, part) is not none {
    @unload(part, rows, confirms)
  } else {
    home_before = contents(home)
    _ = succeed("load {part.name}")
    expect on_the_lathe(sheet_rows(), part) == run_through(programs_in(home), @mains[Int(part)])
    expect contents(home) == home_before
  }

  after = sheet_rows()
  expect others.map(other => (on_the_lathe(after, other), contents("jobs/{other.name}")))
    == others_before
  expect contents("card").all((_, text) => not text.contains(leader))
  for cut in @cuts {
    // The control may have respelled it.
    expect [copy cut, cut.replace(" ", "")].any(text => scenarios.count_files_containing(text) > 0)
  }

  for number, text in @strangers { expect read_file(file_name("card", number)) == text }
}

fn Session.unload(edit self, part: Part, rows: [SheetRow], confirms: Bool) {
  home = "jobs/{part.name}"
  home_before = contents(home)
  originals = programs_in(home)
  card = programs_in("card")
  own = rows.filter(row => row.job == part.name)
  others = rows.filter(row => row.job != part.name).map(row => row.lathe)
  helpers = card.keys().filter(number => not rows.any(row => row.is_main and row.lathe == number))
  called = reach(card, others + @strangers.keys())
  is_computed = @strangers.any((_, text) => text.contains("P#1"))
  needed = if is_computed { called.union(Set.of(helpers)) } else { called }
  as_edited = on_the_lathe(rows, part)

  outcome = slots("unload {part.name}", input: (if confirms { "y\n" } else { "n\n" }).repeat(40))
  if not confirms and outcome.stderr.contains("whose edit is declined") {
    expect contents(home) == home_before and sheet_rows() == rows
    return
  }

  expect outcome.exit_code == 0
  now_at_home = programs_in(home)
  if confirms {
    expect run_through(now_at_home, @mains[Int(part)]) == as_edited
  }

  expect_copies(part, home_before, outcome.stdout)
  for path, text in home_before { expect read_file(path)?.cut('%').0 == text.cut('%').0 }

  // Just the edits to shared or refreshed programs are asked about, and all else at home stays the
  // same to the byte.
  for row in own {
    is_shared = needed.has(row.lathe) or @run_by_past_jobs.has(row.lathe)
    is_edited = @edited.has(row.lathe)
    was_asked = outcome.stdout.contains("O{row.lathe.zero_pad(4)} is a shared helper")
    expect is_shared or not row.is_shared
    expect was_asked == (is_edited and is_shared)

    is_refreshed = @refreshed.has(row.lathe)
    expect outcome.stdout.contains("O{row.lathe.zero_pad(4)} was refreshed")
      == (is_edited and is_refreshed and not is_shared)
    expect (now_at_home[row.home] != originals[row.home])
      == (is_edited and (confirms or not (is_shared or is_refreshed)))
  }

  for number, text in originals {
    expect now_at_home[number] == text or own.any(row => row.home == number)

    // The operator only adds lines, so each that was there still is, as it was spelled.
    var awaited = lines_as_written(text)
    for line in reverse lines_as_written(now_at_home[number]) {
      if awaited.last() == line { _ = awaited.pop() }
    }

    expect awaited == []
  }

  expect Set.of(programs_in("card").keys()) == needed
  expect outcome.stdout.contains("O0500 has a computed call") == (needed != called)
  @edited = @edited.intersection(needed)
  @refreshed = @refreshed.intersection(needed)
  @run_by_past_jobs =
    @run_by_past_jobs.union(reach(card, own.map(row => row.lathe))).intersection(needed)
}

// Each file that has changed is kept under the first free name, and there are no other new copies.
fn expect_copies(part: Part, before: Map<Text, Text>, report: Str) {
  after = contents("jobs/{part.name}")
  var copies = Map<Text, Text>(), lines = List<Text>()
  for path in before.keys().sorted() {
    if path.ends_with(".bak") {
      copies[path] = before[path]
    } else if after[path] != before[path] {
      var version = 1
      while before.has("{path}.{version}.bak") { version += 1 }
      copies["{path}.{version}.bak"] = before[path]
      file = path.trim_prefix("jobs/")
      lines.push("The earlier {file} is kept as {file}.{version}.bak.")
    }
  }

  expect Map.of(after.keys().filter(path => path.ends_with(".bak")), path => (path, after[path]))
    == copies
  expect report.lines().filter(line => line.starts_with("The earlier")).join("\n")
    == lines.join("\n")
}

fn sheet_rows() -> List<SheetRow> { read_sheet(succeed("sheet")) }

fn on_the_lathe(rows: [SheetRow], part: Part) -> Text? {
  main_row = try rows.first_where(row => row.job == part.name and row.is_main)
  run_through(programs_in("card"), main_row.lathe)
}

fn one_of(numbers: [Int], choice: u8) -> Int? { numbers.get(Int(choice) % max(numbers.size, 1)) }
