import json
import random
import ./samples

test "each kind has its own spelling" {
  expect "{Reading.exact(125, 2)}" == "1.25"
  expect "{Reading.exact(-50, 4)}" == "-0.0050"
  expect "{Reading.at_most(5, 2).marked(:ice).marked(:estimated)}" == "<=0.05 estimated ice"
  expect "{Reading.at_least(12, 0)}" == ">=12"
  expect "{Reading.missing(:frozen).marked(:ice)}" == "missing:frozen ice"
  expect "{Reading.exact(230_000, -1)}" == "2300000"
  expect "{Reading.exact(23, -2)}" == "23e2"
}

test "what's printed reads back as the same word" (reading: Reading) {
  expect Reading.parse("{reading}") == reading
}

test "the edges of the range read back too" {
  number: Number = each(0, 1, -1, 10, 99_999, 100_000, -100_000, 999_999, -999_999)
  reading = Reading.at_most(number, each(-3..5))
  expect Reading.parse("{reading}") == reading
}

fn respelled(text: Str) -> Text { "{Reading.parse(text)}" }

test respelled {
  "<0.05"                       => "<=0.05"
  ">-3"                         => ">=-3"
  "  +007.50  ice ice "         => "7.50 ice"
  ".5"                          => "0.5"
  "-0.00"                       => "0.00"
  "1.5E-3"                      => "0.0015"
  "1e5"                         => "100e3"
  "1.2500000000000000000000000" => "1.2500"
  "1234.500"                    => "1234.50"
  "999999000"                   => "999999000"
  "missing ice"                 => "missing:unrecorded ice"
}

test "a blank is missing, and isn't zero" {
  expect Reading.parse(each("", " ")) == Reading.missing(:unrecorded)
}

test "a number is refused, and never rounded" {
  text = each(
    "1234.567",
    "0.00001",
    "1000001",
    "1000000000",
    "99999999999999999999999",
    "1e9223372036854775807",
    "1e-9223372036854775808",
  )
  expect Reading.parse(text) fails :does_not_fit(_)
}

test "nonsense is refused" {
  text = each("ice", "-", ".", "<", "<=", "--1", "-+1", "1.2.3", "1,5", "1e", "e1", "NaN", "<>1")
  expect Reading.parse(text) fails :not_a_number(_)
}

fn refusal_of(text: Str) -> Text? {
  _ = Reading.parse(text) catch problem { return "{problem}" }
  none
}

test refusal_of {
  "< 0.05" => `"<" isn't a number`
  "<<5"    => `"<<5" isn't a number`
  ">=9,5"  => `">=9,5" isn't a number`
}

test "a refusal shows 40 characters of a long warning, reason or number" {
  expect refusal_of("1.5 {"é".repeat(41)}") == "\"{"é".repeat(40)}...\" isn't a warning"
  expect refusal_of("missing:{"x".repeat(41)}")
    == "\"{"x".repeat(40)}...\" isn't a reason for a reading to be missing"
  expect refusal_of("9".repeat(41))
    == "{"9".repeat(40)}... needs more than 6 digits or 4 places, or is a billion or more"
}

test "every message shows the first 40 code points of its word" (seed: Int) {
  var rng = random.new(seed)
  alphabet = ["7", ".", "é", "\u{301}", "水", "🌊"]
  for size in [rng.below(40), 40, 41, 42 + rng.below(200)] {
    characters = List.filled_by(size, _ => alphabet[rng.below(alphabet.size)])
    shown = characters.first_items(40).join("") + if size > 40 { "..." } else { "" }
    expect messages_about(characters.join(""))
      == messages_about("WORD").map(message => message.replace("WORD", shown))
  }
}

fn messages_about(word: Str) -> List<Text> {
  problems: List<Unreadable> = [
    :not_a_number(word),
    :does_not_fit(word),
    :unknown_reason(word),
    :unknown_warning(word),
  ]
  problems.map(problem => "{problem}")
}

test "a refusal names the word that was at fault, as it was written" (seed: Int) {
  var rng = random.new(seed)
  for reading in samples.any_series(edit rng, 50) {
    text = samples.misspelled(edit rng, "{reading}")
    words = text.words().list()
    _ = Reading.parse(text) catch problem {
      match problem {
        :not_a_number(word) | :does_not_fit(word) => expect words[0] == word
        :unknown_reason(name) => expect words[0] == "missing:{name}"
        :unknown_warning(word) => expect words[1..].has(word) and Warning.from_name(word) is none
        :no_line_feed => panic("one reading needs no line feed")
      }
    }
  }
}

test "a mark that isn't known is refused, and not dropped" {
  expect Reading.parse("1.25 icy") fails :unknown_warning("icy")
  expect Reading.parse("missing:lunch") fails :unknown_reason("lunch")
}

test "a reading keeps its marks in JSON" {
  readings: List<Reading> = [Reading.at_most(5, 2).marked(:ice), Reading.missing(:dry)]
  expect json.encode(readings) == `["<=0.05 ice","missing:dry"]`
  expect json.decode<List<Reading>>(json.encode(readings)) == readings
}
