// A program, cut at the digits of its own number and of its calls. All else is its wording, which
// renumbering carries over without looking at it.
import ./numbers { Number }
import ./lines { Digits, spells }

// A program number in the text, and the wording that leads up to it from the one before.
pub data Mention { lead: List<u8>, digits: List<u8>, number: Number }

// The first mention is the O number, and the others are calls.
pub data Program { mentions: List<Mention>, tail: List<u8> } where mentions.size >= 1

// New numbers, by old number. One that isn't listed stays as it is.
pub type Renumbering = Map<Number, Number>

pub fn new_number(renumbering: Renumbering, number: Number) -> Number {
  renumbering.get(number) else number
}

spec fn joined(mentions: [Mention]) -> [u8] {
  last = mentions.last() else return []
  joined(mentions[..mentions.size - 1]) + last.lead + last.digits
}

pub spec fn Program.bytes(self) -> [u8] { joined(@mentions) + @tail }

// Whether the digits in the text are those of the numbers that the program is taken to have.
pub spec fn Program.is_spelled_right(self) -> Bool {
  every mention in @mentions { spells(mention.lead, mention.digits, mention.number) }
}

// `places` are the header's digits and then those of each call, in order.
pub fn cut(text: [u8], places: [Digits]) -> Program {
  require places.size >= 1
  claim result.bytes() == text
  claim if every place in places { place.is_spelled_in(text) } { result.is_spelled_right() }

  var mentions = List<Mention>(), done = 0
  for place in places {
    lead = text[done..place.start]
    mentions.push(Mention { lead, digits: text[place.start..place.end], number: place.number })
    done = place.end
  }

  Program { mentions, tail: text[done..] }
}

pub fn Program.text(self) -> List<u8> {
  claim result == @bytes()

  var text = List<u8>()
  for mention in @mentions {
    text.extend(mention.lead)
    text.extend(mention.digits)
  }

  text.extend(@tail)
  text
}

pub fn Program.number(self) -> Number { @mentions[0].number }

pub spec fn Program.has_call_to(self, callee: Number) -> Bool {
  opaque
  any at in 1..@mentions.size { @mentions[at].number == callee }
}

pub fn Program.calls(self) -> List<Number> {
  claim every callee: Number { result.has(callee) == @has_call_to(callee) }

  @mentions[1..].map(mention => mention.number)
}

// Equal for two programs that differ only in program numbers.
pub fn Program.wording(self) -> List<List<u8>> {
  @mentions.map(mention => copy mention.lead) + [@tail]
}

pub fn Program.has_wording_of(self, other: Program) -> Bool {
  @tail == other.tail
    and @mentions.size == other.mentions.size
    and every at, mention in @mentions { mention.lead == other.mentions[at].lead }
}

// All the comments on the O line, with their parentheses. They're bytes, as they may be Shift JIS.
pub fn Program.title(self) -> List<u8> {
  var title = List<u8>(), depth = 0
  for byte in @text() {
    if byte is '\r' | '\n' { break }
    if byte == '(' { depth += 1 }
    if depth == 0 { continue }
    title.push(byte)
    if byte == ')' { depth -= 1 }
  }

  title
}

// Whether `after` is `before` with its program numbers changed as given, and nothing else.
pub fn is_renumbered(before: Program, after: Program, renumbering: Renumbering) -> Bool {
  after.tail == before.tail
    and after.mentions.size == before.mentions.size
    and every at, was in before.mentions {
      after.mentions[at].lead == was.lead
        and after.mentions[at].number == (renumbering.get(was.number) else was.number)
    }
}

pub fn Program.renumbered(self, renumbering: Renumbering) -> Program {
  claim is_renumbered(self, result, renumbering)
  claim every mention in result.mentions { mention.digits.all(byte => byte.is_digit()) }
  claim if @is_spelled_right() { result.is_spelled_right() }

  mentions = @mentions.map(mention => mention.changed_to(new_number(renumbering, mention.number)))
  Program { mentions, tail: @tail }
}

// Keeps the width, which matters after a repeat count: P51234 has to become P50007, and not P57.
fn Mention.changed_to(self, number: Number) -> Mention {
  claim if spells(@lead, @digits, @number) { spells(result.lead, result.digits, number) }

  Mention { lead: @lead, digits: number.zero_pad(@digits.size).into_bytes(), number }
}

// The digits that a program has for each `spelling_key`, in order.
type Spellings = Map<(Number, Bool), Deque<List<u8>>>

spec fn are_right(spellings: Spellings) -> Bool {
  every key, unused in spellings {
    every digits in unused {
      spells([], digits, key.0) and (digits.size == 4 or not key.1)
    }
  }
}

// Writes each number with the leading zeros that `original` had, so that a P5 which became P1234 on
// the lathe comes home as P5, and not as P0005.
pub fn Program.spelled_like(self, original: Program) -> Program {
  claim is_renumbered(self, result, Map())
  claim if @is_spelled_right() and original.is_spelled_right() { result.is_spelled_right() }

  var spellings: Spellings = Map()
  for mention in original.mentions {
    invariant if original.is_spelled_right() { are_right(spellings) }

    spellings.get_or_insert(mention.spelling_key(), Deque()).push_back(mention.digits)
  }

  var respelled = copy self
  for edit mention in respelled.mentions {
    invariant if original.is_spelled_right() { are_right(spellings) }
    invariant if @is_spelled_right() and original.is_spelled_right() {
      respelled.is_spelled_right()
    }

    edit unused = spellings.get(mention.spelling_key()) else continue
    mention.digits = unused.pop_front() else continue
  }

  respelled
}

// A number that follows a repeat count needs all four digits, so it can't borrow a short spelling.
fn Mention.spelling_key(self) -> (Number, Bool) { (@number, @lead.last()?.is_digit() == true) }
