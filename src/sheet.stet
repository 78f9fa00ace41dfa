// The sheet of numbers for the operator.
import printf
import unicode
import ./lathe { Lathe }
import ./ledger { Member }
import ./numbers { Number, label, labels }
import ./program { Program }
import ./tape

pub fn text(lathe: Lathe) -> Text {
  var holders = Map<Number, List<Text>>()
  for name, members in lathe.ledger.jobs {
    for member in members { holders.get_or_insert(member.slot, []).push(name) }
  }

  var sections = List<Text>()
  for name, members in lathe.ledger.jobs {
    var rows: List<List<Text>> = [["", "LATHE", "HOME", "FILE", "TITLE", "NOTES"]]
    for member in members {
      others = holders[member.slot].filter(holder => holder != name)
      rows.push(row(lathe, member, others))
    }

    sections.push("{printf.replace_control_chars(name)}\n{unicode.format_table(rows, [])}")
  }

  if sections.is_empty() { sections.push("No jobs are loaded.\n") }
  strays = lathe.ledger.strays()
  if not strays.is_empty() { sections.push("Left by unloaded jobs: {labels(strays)}\n") }
  sections.join("\n")
}

fn row(lathe: Lathe, member: Member, other_holders: [Text]) -> List<Text> {
  slot = lathe.ledger.slots[member.slot]
  var notes = List<Text>()
  if not other_holders.is_empty() { notes.push("shared with {some_of(other_holders)}") }
  match lathe.condition(member.slot) {
    :untouched => {}
    :edited(_) => notes.push("EDITED")
    :missing => notes.push("MISSING from the transfer folder")
    :damaged(reason) => notes.push("CHECK: {reason}")
  }

  role = if slot.is_main { "  run" } else { "  helper" }
  [role, label(member.slot), label(member.home), member.file, title(slot.loaded), notes.join("; ")]
}

fn some_of(names: [Text]) -> Text {
  shown = names.first_items(3).join(", ")
  if names.size > 3 { "{shown} and {names.size - 3} more" } else { shown }
}

// The comment on a program's first line. One in Shift JIS can't be shown, and is left out.
fn title(program: Program) -> Text {
  after_number = if program.mentions.size > 1 { program.mentions[1].lead } else { program.tail }
  first_line = after_number.cut_in(tape.line_break).0
  comment = first_line.cut('(').1 else return ""
  comment.cut(')').0.trim().utf8() else ""
}
