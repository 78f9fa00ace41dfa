// What's on the lathe now: the transfer folder, read in the light of the ledger.
import ./job
import ./ledger { Ledger }
import ./numbers { Number, label }
import ./program { Program }
import ./shelf { Filed, Shelf }
import ./spelling

pub data Lathe { ledger: Ledger, transfer: Shelf }

pub type Condition = untouched | edited(Filed) | missing | damaged(reason: Text)

// What's to be in a number's file. `was` is none if there's no such file.
pub data Write { number: Number, was: List<u8>?, now: List<u8> }

// A slot's file is named as a Fanuc control names it, so that an edit that's sent back replaces it.
pub fn file_name(slot: Number) -> Text { label(slot) }

pub fn is_file_name(name: Str) -> Bool {
  numbers.parse(name) is some(slot) and name == file_name(slot)
}

// The program that has this number now. Refuses if that, or where its calls lead, is in doubt.
pub fn Lathe.program(self, number: Number) -> Program {
  claim if succeeds {
    @transfer.programs.get(number) is some([only]) and result == only.found.program
  }

  claim if succeeds { result.is_spelled_right() }

  filed = job.only_program("the transfer folder", @transfer, number)
  job.require_clear_calls("the lathe's {filed.file}", filed)
  filed.found.program
}

pub fn Lathe.is_slot_file(self, name: Str) -> Bool {
  claim result == any slot, _ in @ledger.slots { name == file_name(slot) }

  prove every slot: Number { numbers.parse(label(slot)) == slot } by {
    numbers.label_reads_back(slot)
  }

  numbers.parse(name) is some(slot) and @ledger.slots.has(slot) and name == file_name(slot)
}

pub fn Lathe.has_ordinary_file(self, slot: Number) -> Bool {
  @transfer.files.get(file_name(slot))?.is_ordinary == true
}

// Whether a link, a folder or the like has the name of this slot's file.
pub fn Lathe.has_stand_in(self, slot: Number) -> Bool {
  @transfer.files.get(file_name(slot))?.is_ordinary == false
}

// Whether a receive wrote this number's file, and nobody has changed it since.
pub fn Lathe.is_as_received(self, number: Number) -> Bool {
  file = @transfer.files.get(file_name(number)) else return false
  @ledger.received.get(number)?.has(file.bytes) == true
}

pub fn Lathe.condition(self, slot: Number) -> Condition {
  name = file_name(slot)
  if @transfer.holders.get(slot)?.first_where(holder => holder != name) is some(other) {
    return :damaged(
      "{other} holds it too. Rename that to {name} if it's the newer, or move it away"
    )
  }

  @file_condition(slot)
}

// Goes by the slot's own file, whatever the others hold.
pub fn Lathe.file_condition(self, slot: Number) -> Condition {
  name = file_name(slot)
  file = @transfer.files.get(name) else return :missing
  [found] = file.tape.programs else return :damaged("its file doesn't hold exactly one program")
  if found.program.number() != slot { return :damaged("its file holds another program") }
  if not file.tape.is_closed {
    return :damaged("its file has no closing %, so it may be cut short")
  }

  if file.tape.has_loose_text or file.tape.bad_header_line is not none {
    return :damaged("its file has text outside the program")
  }

  if spelling.is_same(found.program, @ledger.slots[slot].loaded) {
    :untouched
  } else {
    :edited(Filed { file: name, found })
  }
}
