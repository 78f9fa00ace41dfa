// The numbers that the lathe knows programs by.

pub const highest = 9999

pub type Number = Int where 1 <= it <= highest

// Writes a number as the lathe shows it, such as O0042.
pub fn label(number: Number) -> Text { "O{number.zero_pad(4)}" }

pub fn labels(numbers: [Number]) -> Text { numbers.sorted().map(number => label(number)).join(" ") }

// Reads a number as a person writes it: 42, 0042 or O0042.
pub fn parse(text: Str) -> Number? {
  digits = text.strip_prefix("O") else text.strip_prefix("o") else text
  Number.of(try digits.parse_digits(10))
}

pub proof fn label_reads_back(number: Number) {
  claim parse(label(number)) == number and not label(number).bytes.has('.')

  number_reads_back(number, 4)
}

pub data Range { first: Number, last: Number } where first <= last

// Reads 8000-8999, or a single number.
pub fn parse_range(text: Str) -> Range? {
  (from, to) = text.cut('-')
  first = try parse(from)
  last = try parse(to else from)
  if first <= last { Range { first, last } } else { none }
}

pub fn Range.label(self) -> Text {
  if @first == @last { label(@first) } else { "{label(@first)}-{label(@last)}" }
}

// Returns `wanted` if it's free, or else the next free number, going round to 1 after the highest.
pub fn first_free(wanted: Number, taken: Set<Number>) -> Number? {
  claim if result is some(free) { not taken.has(free) }
  claim if not taken.has(wanted) { result == wanted }
  claim if result is none {
    every number: Number { taken.has(number) }
  }

  for number in wanted..=highest {
    if not taken.has(number) { return number }
  }

  for number in 1..wanted {
    if not taken.has(number) { return number }
  }

  none
}

expect label(42) == "O0042"
expect parse(each("42", "0042", "O0042", "o42")) == 42
expect parse(each("", "O", "0", "10000", "-1", "4 2")) is none
expect first_free(7, Set.of([7, 8])) == 9
expect first_free(9999, Set.of([9999, 1])) == 2
expect parse_range(each("8-9", "O0008-O0009"))?.label() == "O0008-O0009"
expect parse_range(each("9-8", "8-", "-9", "1-2-3")) is none
