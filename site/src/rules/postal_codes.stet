// Tells a ZIP code or a Canadian postal code from the other numbers in and under an address.
import ./tokens { Token, joined_at, text_at }

// Each state's code, its name and any usual short form, without spaces or dots.
const state_names = """
  al alabama ala  ak alaska  az arizona ariz  ar arkansas ark  ca california calif cal
  co colorado colo  ct connecticut conn  de delaware  dc districtofcolumbia  fl florida fla
  ga georgia  hi hawaii  id idaho  il illinois ill  in indiana ind  ia iowa  ks kansas kan kans
  ky kentucky  la louisiana  me maine  md maryland  ma massachusetts mass  mi michigan mich
  mn minnesota minn  ms mississippi miss  mo missouri  mt montana mont  ne nebraska neb nebr
  nv nevada nev  nh newhampshire  nj newjersey  nm newmexico  ny newyork  nc northcarolina
  nd northdakota  oh ohio  ok oklahoma okla  or oregon ore  pa pennsylvania penn  ri rhodeisland
  sc southcarolina  sd southdakota  tn tennessee tenn  tx texas tex  ut utah  vt vermont
  va virginia  wa washington wash  wv westvirginia wva  wi wisconsin wis wisc  wy wyoming wyo
  pr puertorico  gu guam  vi virginislands
  """

const states = state_names.words().list().map(name => Text(name))

// "Load ID 88213" isn't in Idaho, so a state that's also a word has to agree with its ZIP code.
table zip_start(state: Str) -> Str {
  "co" => "8"
  "dc" => "20"
  "hi" => "96"
  "id" => "83"
  "in" => "4"
  "me" => "0"
  "ok" => "7"
  "or" => "97"
  else => ""
}

// `above` is the address's line before this one, which may end with the state.
pub fn has_code(line: [Token], above: [Token]) -> Bool {
  for at in 0..line.size {
    before: [Token] = if at == 0 { above } else { line[..at] }
    if is_zip(before, line[at..], at == 0) or is_canadian(line, at) { return true }
  }

  false
}

// It has to follow a state, which a box's or an order's number doesn't.
fn is_zip(before: [Token], rest: [Token], starts_line: Bool) -> Bool {
  if rest[0].shape != :number or rest[0].text.size is not 5 | 9 { return false }
  (state, start) = state_ending(before) else return false
  lead = text_at(before, start - 1)
  if names_reference(lead) or not rest[0].text.starts_with(zip_start(state)) { return false }

  // Anything may follow "Fresno, CA 93706". Other forms could be "Acme Co., 80123 Mill Rd".
  is_usual_form = lead == "," and before.last()?.shape == :word and not starts_line
  is_usual_form or ends_address(rest)
}

// The state that these tokens end with, and where it starts. "N.Y.," takes five.
fn state_ending(before: [Token]) -> (Text, Int)? {
  for start in max(before.size - 5, 0)..before.size {
    name = before[start..].map(token => token.text).filter(text => text is not "." | ",").join("")
    if before[start].shape == :word and states.has(name) { return (name, start) }
  }

  none
}

// Whether a code has only its last four digits after it, and then a country or punctuation.
fn ends_address(code: [Token]) -> Bool {
  four = if joined_at(code, 1) is "-" | "–" { 2 } else { 1 }
  has_four = text_at(code, four).size == 4 and code[four].shape == :number
  next = code.get(if has_four { four + 1 } else { 1 }) else return true
  next.text is "us" | "usa" | "u" | "united"
    or (next.shape == :symbol and (next.gap > 0 or not next.is_dash()))
}

// Whether this letter follows a digit in a Canadian code. The "2T" in "M5V 2T6" isn't two tonnes.
pub fn is_code_letter(line: [Token], at: Int) -> Bool {
  [at - 2, at - 4].any(start => start >= 0 and is_canadian(line, start))
}

// Whether this is the province in "ON M5V 2T6" or "Toronto, ON on Jan 14", and not the word "on".
pub fn is_ontario(line: [Token], at: Int) -> Bool {
  line[at].text == "on"
    and not line[at].has_lower_case
    and (text_at(line, at + 1) == "on" or is_canadian(line, at + 1))
}

// It's like "M5V 2T6", with or without the space.
fn is_canadian(line: [Token], at: Int) -> Bool {
  if at + 6 > line.size or names_reference(text_at(line, at - 1)) { return false }
  for index, token in line[at..at + 6] {
    shape: tokens.Shape = if index % 2 == 0 { :word } else { :number }
    is_split = token.gap > 0 and index % 3 != 0
    if token.shape != shape or token.text.size != 1 or is_split { return false }
  }

  is_break(line, at) and is_break(line, at + 6)
}

// Whether a run of letters and digits can start or end just before this token.
fn is_break(line: [Token], at: Int) -> Bool {
  at == 0
    or at == line.size
    or line[at].gap > 0
    or line[at - 1..=at].any(token => token.shape == :symbol)
}

fn names_reference(word: Str) -> Bool {
  word is "box" | "po" | "order" | "load" | "ref" | "no" | "number" | "#"
}
