// Talks to the operator.
import diff
import io
import printf
import ./consent { Answer, Reason }
import ./lathe { Lathe }
import ./numbers { Number, label }
import ./refusal { refusal }
import ./spelling

// Names and programs may have characters that a terminal would act on.
pub fn printable(text: Str) -> Text {
  text.split('\n').map(line => printf.replace_control_chars(line)).join("\n")
}

// Shows a slot's edit, and asks whether it goes home to this job. There's no default answer.
pub fn ask(lathe: Lathe, name: Str, slot: Number, reason: Reason) -> Answer {
  :edited(now) = lathe.condition(slot) else panic("only an edit is asked about")
  loaded = lathe.ledger.slots[slot].loaded.text()
  edited = spelling.laid_out_like(now.found.program, loaded)
  changes = diff.unified(spelling.listing(loaded), spelling.listing(edited), 2)
  say("{label(slot)} {reason.message}:\n{changes.utf8_lossy()}")
  loop {
    say("Take this edit home to {name}? [y/n]\n")
    reply = io.read_stdin_line(max_line_bytes: 1024)
      else fail refusal("no answer: give --accept {label(slot)} or --decline {label(slot)}")

    match reply.utf8_lossy().trim().lower_ascii() {
      "y" | "yes" => return :accept
      "n" | "no" => return :decline
      else => {}
    }
  }
}

fn say(text: Str) { io.write_stdout(printable(text)) }
