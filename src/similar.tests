import ./model

fn hosting(value: Value?) -> Details {
  Details { name: "Hosting", kind: "saas", counterparty: "Émile SA", value }
}

test "a deal has to pass every filter that's given" {
  expect Similar {}.includes(hosting(none))
  expect Similar { kind: "saas", counterparty: " éMILE sa" }.includes(hosting(none))
  expect not Similar { kind: "nda", counterparty: "Émile SA" }.includes(hosting(none))
  expect not Similar { kind: "saas", counterparty: "Acme" }.includes(hosting(none))
}

test "a range of values includes its ends, and no deal without a value" {
  expect Similar { min_value: 100, max_value: 100 }.includes(hosting(100))
  expect not Similar { min_value: 101 }.includes(hosting(100))
  expect not Similar { max_value: 99 }.includes(hosting(100))
  expect not Similar { min_value: 0 }.includes(hosting(none))
}

fn title(text: Str) -> Title { Title.of("{text}") else panic("that isn't a title") }

// Whether two spellings match, which has to be the same wherever they're compared.
fn matches(a: Str, b: Str) -> Bool {
  first = Details { ..hosting(none), name: title(a), counterparty: title(a) }
  is_found = Similar { counterparty: title(b) }.includes(first)
  for second in [Details { ..first, name: title(b) }, Details { ..first, counterparty: title(b) }] {
    expect (second.duplicate_key() == first.duplicate_key()) == is_found
  }

  is_found
}

// The pieces in each row can often stand in for each other.
const pieces: List<List<Text>> = [
  ["a", "A", "a\u{ad}", "b"],
  ["'", "‘", "’", "`"],
  [" ", "\u{a0}", "\t\u{3000}", " \u{200b} "],
  ["", "\u{200b}", "\u{feff}", " "],
]

type Pick = Int where 0 <= it <= 3
data Piece { row: Pick, in_first: Pick, in_second: Pick }
type Pieces = List<Piece> where it.size <= 6

test "two spellings match just when the model says so" (before: Pieces, after: Pieces) {
  both = [before, after]
  first = both.map(part => part.map(one => pieces[one.row][one.in_first]).join("")).join("x")
  second = both.map(part => part.map(one => pieces[one.row][one.in_second]).join("")).join("x")
  expect matches(first, second) == model.is_alike(first, second)
}

// These two are from Unicode's own lists.
fn is_ignorable(code: Int) -> Bool {
  code is 0xad | 0x34f | 0x61c | 0x115f..=0x1160 | 0x17b4..=0x17b5 | 0x180b..=0x180f
    | 0x200b..=0x200f | 0x202a..=0x202e | 0x2060..=0x206f | 0x3164 | 0xfe00..=0xfe0f | 0xfeff
    | 0xffa0 | 0xfff0..=0xfff8 | 0x1bca0..=0x1bca3 | 0x1d173..=0x1d17a | 0xe0000..=0xe0fff
}

fn is_white_space(code: Int) -> Bool {
  code is 0x9..=0xd | 0x20 | 0x85 | 0xa0 | 0x1680 | 0x2000..=0x200a | 0x2028..=0x2029 | 0x202f
    | 0x205f | 0x3000
}

test "just the right characters are dropped, or count as a space or an apostrophe" {
  for (start, end) in [(0, 0x3200), (0xfe00, 0x10000), (0x1bc00, 0x1d200), (0xe0000, 0xe1100)] {
    for code in start..end {
      name = "a{Char.of(u32(code)) else panic("it's a character")}b"
      expect matches("ab", name) == is_ignorable(code)
      expect matches("a b", name) == is_white_space(code)
      expect matches("a'b", name) == (code is 0x27 | 0x2018 | 0x2019)
    }
  }
}

test "an invisible character doesn't part a letter from its accent" {
  expect matches("Émile", "e\u{200b}\u{301}mile")
}

test "different dashes and Turkish capitals don't match" {
  expect not matches("Rolls-Royce", "Rolls–Royce") and not matches("Yapı", "YAPI")
}
