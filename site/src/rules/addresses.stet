// Tells an address from the words that stand in for one.
import ./clocks
import ./phrases
import ./postal_codes
import ./tokens

const stand_ins: List<Text> = [
  "same as", "see above", "see below", "see attached", "see bol", "see stop", "will advise",
  "to be confirmed", "to be advised", "to be determined", "t b d", "t b a", "t b c",
]

// "TBD" and "Same as stop 2" aren't places that a driver can find. Nor is the time that a
// sentence's "at" leads to.
pub fn read_address(text: Str) -> Text? {
  has_detail = text.has(',') or text.bytes.any(byte => byte.is_digit())
  words = phrases.words_of(text)
  is_pending = words.has("tbd") or words.has("tba") or words.has("tbc")
  (line, spaced) = (tokens.tokenize(text), " {words.join(" ")} ")
  is_stand_in = clocks.starts_time(line) or stand_ins.any(phrase => spaced.contains(" {phrase} "))
  if is_stand_in and not postal_codes.has_code(line, []) { return none }
  if has_detail and words.size >= 2 and not is_pending {
    text.words().list().join(" ")
  } else {
    none
  }
}
