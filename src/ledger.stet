// The record of what's been loaded. A slot is a number on the lathe that this program has filled.
import bytes { Bytes }
import ./numbers { Number, Range, label }
import ./program { Program }
import ./refusal { refusal }

pub data Slot {
  loaded: Program,  // As it was written to the transfer folder, so that an edit shows.
  is_main: Bool,
  // This stays set when the other jobs leave, since an edit may have been meant for one of them.
  is_shared: Bool = false,
  // The lathe may still have an earlier version, so any edit may be that, or be made from it.
  is_refreshed: Bool = false,
}

// One of a job's programs: its number and file at home, and its number on the lathe.
pub data Member { home: Number, file: Text, slot: Number }

pub type Ledger {
  pub readonly slots: Map<Number, Slot> = Map(),
  pub readonly jobs: Map<Text, List<Member>> = Map(),
  // The numbers of the programs that stay in the lathe's own memory.
  pub readonly reserved: List<Range> = [Range { first: 9000, last: 9999 }],
  // What a receive wrote to the file of each of the operator's own numbers. While it's replacing
  // one, both versions are here, since a power cut may leave either.
  pub readonly received: Map<Number, List<List<u8>>> = Map(),
}
  // No job is left without one of its programs.
  claim every _, members in @jobs {
    every member in members { @slots.has(member.slot) }
  }
  claim every method except [refresh] { remembers(old self, self) }

// For as long as a slot is filled, its text as loaded is kept, and so are its marks. Only a
// refresh changes the text.
pub spec fn remembers(before: Ledger, after: Ledger) -> Bool {
  every number, was in before.slots {
    if after.slots.get(number) is some(now) {
      now.loaded == was.loaded
        and now.is_refreshed == was.is_refreshed
        and (now.is_shared or not was.is_shared)
    }
  }
}

pub spec fn keeps_numbers(before: [Member], after: [Member]) -> Bool {
  after.size == before.size
    and every at, was in before { after[at].home == was.home and after[at].slot == was.slot }
}

pub Ledger is Bytes { is_saved = true }

pub fn Ledger.new() -> Ledger { Ledger {} }

pub spec fn Ledger.is_reserved(self, number: Number) -> Bool {
  any range in @reserved { range.first <= number <= range.last }
}

pub fn Ledger.reserved_numbers(self) -> Set<Number> {
  claim every number: Number { result.has(number) == @is_reserved(number) }

  var numbers = Set<Number>()
  for range in @reserved {
    for number in range.first..=range.last { numbers.add(number) }
  }

  numbers
}

pub fn Ledger.members_of(self, name: Str) -> [Member] {
  @jobs.get(name) else fail refusal("{name} isn't loaded")
}

// The slots that belong to no job. They were kept because some other program called them.
pub fn Ledger.strays(self) -> List<Number> {
  var held = Set<Number>()
  for _, members in @jobs { held.extend(members.map(member => member.slot)) }
  @slots.keys().filter(number => not held.has(number))
}

pub fn Ledger.reserve(edit self, ranges: [Range]) {
  claim if succeeds {
    every number, _ in @slots { not @is_reserved(number) }
  }

  for number, _ in @slots {
    if ranges.any(range => range.first <= number <= range.last) {
      fail refusal("{label(number)} is in use. Unload its job before you reserve it")
    }
  }

  @reserved = ranges
}

pub fn Ledger.note_received(edit self, number: Number, take versions: List<List<u8>>) {
  @received[number] = versions
}

// A member whose slot is already filled shares it. `fresh` has the slots of the others.
pub fn Ledger.add_job(edit self, name: Str, take members: List<Member>, fresh: Map<Number, Slot>) {
  claim @jobs.get(name) == old members
  claim every member in old members {
    if (old @slots).has(member.slot) { @slots[member.slot].is_shared }
  }

  // No slot is dropped, so `remembers`, which the Ledger claims of this method, covers them all.
  claim every number, _ in old @slots { @slots.has(number) }

  for member in members {
    if edit @slots.get(member.slot) is some(slot) {
      slot.is_shared = true
    } else {
      @slots[member.slot] = fresh[member.slot]
    }
  }

  @jobs[name] = members
}

// The job's program at this position counts as having been loaded with this text, from this file.
pub fn Ledger.refresh(edit self, name: Str, at: Size, file: Str, take loaded: Program) {
  claim every other: Text { other == name or @jobs.get(other) == (old @jobs).get(other) }
  claim @jobs.get(name) is some(members) and keeps_numbers((old @jobs)[name], members)
  claim every number: Number { @slots.has(number) == (old @slots).has(number) }
  claim every number, was in old @slots {
    @slots[number]
      == if number == (old @jobs)[name][at].slot {
        Slot { ..was, loaded: old loaded, is_refreshed: true }
      } else {
        was
      }
  }

  edit member = @jobs[name][at]
  member.file = file
  @slots[member.slot].loaded = loaded
  @slots[member.slot].is_refreshed = true
}

pub fn Ledger.mark_shared(edit self, numbers: Set<Number>) {
  claim every number: Number { @slots.has(number) == (old @slots).has(number) }
  claim every number, slot in @slots {
    slot.is_shared == (numbers.has(number) or (old @slots)[number].is_shared)
  }

  for number in numbers {
    if edit @slots.get(number) is some(slot) { slot.is_shared = true }
  }
}

// Also drops every slot that isn't in `keeping`.
pub fn Ledger.remove_job(edit self, name: Str, keeping: Set<Number>) {
  proved require every other, members in @jobs {
    other == name or every member in members { keeping.has(member.slot) }
  }

  claim every other: Text {
    @jobs.get(other) == if other == name { none } else { (old @jobs).get(other) }
  }

  claim every number: Number {
    @slots.has(number) == ((old @slots).has(number) and keeping.has(number))
  }

  @jobs.retain((other, _) => other != name)
  @slots.retain((number, _) => keeping.has(number))
}
