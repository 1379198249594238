// The rules of NOTES.md, stated from a user's side. Nothing imports this file, which is only here
// to be proved.
import ./readings { Reading, decode, encode }

pub fn what_was_stored_comes_back(series: [Reading]) -> List<Reading> {
  claim succeeds and result == series

  decode(encode(series))
}
