// Reads a hydrologist's query, which is one line.
import ./ring { Count }

// Both ends are included.
pub data Range { first: Count = 0, last: Count = ring.max_count } where first <= last

// What a query about one gauge asks for.
pub type Verb = coverage | record | floods

pub type Query = gauges | floods_alone | about(Verb, name: Text, Range)

pub fn parse(line: [u8]) -> Query? {
  words = (try line.utf8()).words().list()
  match words {
    ["GAUGES"] => :gauges
    ["COVERAGE", name, ..] => :about(:coverage, name, try parse_range(words[2..]))
    ["RECORD", name, ..] => :about(:record, name, try parse_range(words[2..]))
    ["FLOODS"] => :floods_alone
    ["FLOODS", name, ..] => :about(:floods, name, try parse_range(words[2..]))
    else => none
  }
}

fn parse_range(words: [Str]) -> Range? {
  match words {
    [] => Range {}
    [first] => Range { first: try parse_count(first) }
    [first_word, last_word] => {
      first = try parse_count(first_word)
      last = try parse_count(last_word)
      if first <= last { Range { first, last } } else { none }
    }
    else => none
  }
}

fn parse_count(word: Str) -> Count? { Count.of(try word.parse_digits(10)) }
