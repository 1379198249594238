import random
import ./samples

fn expect_same_parse(text: Str) {
  plain = plain_parse(text) catch problem {
    expect Reading.parse(text) fails found and found == problem
    return
  }

  expect Reading.parse(text) == plain
}

test "ordinary text takes the shortcut" {
  text = each("7", "12.34", "-0.005", "999999", "-99.9999", "3.10 ice", "3.1 ice provisional")
  expect quick_parse(text) == plain_parse(text)
}

test "every length of number agrees with the plain version" {
  (sign, ending) = (each("", "-"), each("", " ice", " ", "e1", "."))
  for whole in 0..9 {
    expect_same_parse("{sign}{"90817263"[..whole]}{ending}")
    for places in 0..8 {
      expect_same_parse("{sign}{"90817263"[..whole]}.{"4500000"[..places]}{ending}")
    }
  }
}

test "printed and misspelled readings agree with the plain version" (seed: Int) {
  var rng = random.new(seed)
  for reading in samples.any_series(edit rng, 50) {
    expect_same_parse("{reading}")
    expect_same_parse(samples.misspelled(edit rng, "{reading}"))
  }
}
