// Tells what an email says itself from the older messages that it quotes.
import ./dates
import ./tokens
import ./windows

// What mail programs write above the message that's being answered or forwarded.
const banners: List<Text> = [
  "original message",
  "forwarded message",
  "begin forwarded message",
  "previous message",
  "reply message",
  "message d'origine",
  "message transféré",
  "mensaje original",
  "mensaje reenviado",
  "ursprüngliche nachricht",
]

const attributions: List<Text> = ["wrote:", "writes:", "a écrit :", "a écrit:", "escribió:"]

const decoration = ascii_set(" \t-_=*:")

// It's like "-----Original Message-----" or "On Monday, Ann wrote:".
fn announces_history(line: Str) -> Bool {
  lower = line.trim().lower_ascii().replace("—", "-").replace("’", "'").trim_suffix("*")
  plain = lower.trim_chars(decoration)
  banners.any(banner => plain == banner or (lower.starts_with("--") and plain.starts_with(banner)))
    or attributions.any(ending => lower.ends_with(ending))
    or (plain.starts_with("on ") and plain.ends_with(" wrote"))
    or (plain.starts_with("am ") and plain.contains(" schrieb "))
    or names_writer(line.trim())
    or is_byline(lower)
    or (lower.starts_with("--")
      and has_stamp(line)
      and (plain.starts_with("message from ") or plain.starts_with("forwarded by ")))
}

// In most languages it's a date and a time, a writer's address, perhaps a verb, and a colon.
fn is_byline(line: Str) -> Bool {
  (before, some(domain)) = line.cut_last('@') else return false
  (_, some(after)) = domain.cut('>') else return false
  if after.starts_with(" schrieb am ") { return after.ends_with(":") }
  (verb, some(rest)) = after.cut(':') else return false
  has_stamp(before) and verb.words().list().size <= 2 and (rest.is_empty() or verb == " wrote")
}

// Whether it seems to have both a date and a time.
fn has_stamp(text: Str) -> Bool {
  text.has(':') and tokens.tokenize(text).count(token => token.shape == :number) >= 4
}

// It's like "Ann wrote on 1/7/2027 3:20 PM:" or "Quoting Ann <ann@acme.example>:".
fn names_writer(line: Str) -> Bool {
  text = line.strip_suffix(":") else return false
  if text.cut_text(" wrote on ") is (writer, some(when)) {
    return is_date(when) and not is_prose(writer)
  }

  writer = text.strip_prefix("Quoting ") else return false
  writer.has('@') and (writer.ends_with(">") or not writer.has(' ')) and not is_prose(writer)
}

// Whether it's a date, perhaps with a time, and nothing more.
fn is_date(text: Str) -> Bool {
  all = tokens.tokenize(text)
  all.any(token => token.shape == :number) and all.all(token => {
    token.shape == :symbol
      or dates.may_start_date(token)
      or windows.is_zone(token.text)
      or token.text is "st" | "nd" | "rd" | "th" | "at" | "am" | "pm" | "a" | "p" | "m" | "h"
      or token.text is "utc" | "gmt" | "bst" | "cet" | "cest"
  })
}

// Whether what stands in place of a writer is part of a sentence, such as "As I" or "you the rate".
fn is_prose(writer: Str) -> Bool {
  words = writer.words().list()
  words.first() is some("As" | "as" | "Like" | "like")
    or words.last() is some("I" | "i" | "We" | "we" | "You")
    or words.any(word => word is "you" | "your" | "rate" | "rates" | "price")
}

// GroupWise writes ">>> Ann <ann@acme.example> 1/7/2027 3:20 PM >>>", and may leave out the
// address.
fn is_between_arrows(line: Str) -> Bool {
  rest = line.trim().strip_prefix(">>> ") else return false
  inner = rest.strip_suffix(">>>") else return false
  not has_quote_mark(inner) and (inner.has('@') or has_stamp(inner))
}

// Gives "sent" for "Sent: Monday", and for the "*Sent:* Monday" that bold text turns into.
pub fn header_name(line: Str) -> Text {
  (name, rest) = line.cut(':')
  if rest is none { "" } else { name.trim_chars(decoration).lower_ascii() }
}

// Outlook just repeats the older message's header. "From: Fresno" alone may be part of a load, and
// so may the Dutch "Van:" with an address.
fn repeats_header(rest: [Text]) -> Bool {
  first = rest.first() else return false
  name = header_name(first)
  if name is not "from" | "de" | "von" | "da" | "van" { return false }
  if first.has('@') and name != "van" { return true }

  // Some programs put a blank line after each line of it.
  var written = 0
  for line in rest {
    if line.is_blank() { continue }
    if written == 6 { break }
    written += 1
    if header_name(line) is "sent" | "subject" | "objet" | "asunto" | "betreff" | "inviato"
        | "oggetto" | "verzonden" | "onderwerp" {
      return true
    }
  }

  false
}

fn opens_history(lines: [Text], at: Int) -> Bool {
  if is_between_arrows(lines[at]) { return true }

  // A banner that's itself behind a ">" ends with that quotation, and an answer may follow it.
  not has_quote_mark(lines[at]) and (announces_history(lines[at]) or repeats_header(lines[at..]))
}

fn has_quote_mark(line: Str) -> Bool { line.trim_start().starts_with(">") }

// This has an answer for any line, so the proofs that use it needn't show that the call returns.
spec fn is_opening(lines: [Text], at: Int) -> Bool {
  opens_history(lines, at) returns _ and opens_history(lines, at)
}

// A line is quoted if it has a ">", or if an older message begins on it or anywhere above it.
pub spec fn is_quoted(lines: [Text], body_start: Int, at: Int) -> Bool {
  lines[at].trim_start().starts_with(">")
    or any above in body_start..=at { is_opening(lines, above) }
}

// An email's own lines are those under its header that aren't quoted.
pub spec fn is_own(lines: [Text], body_start: Int, at: Int) -> Bool {
  body_start <= at < lines.size and not is_quoted(lines, body_start, at)
}

// Blanks the header and all that's quoted. The other lines keep their numbers.
pub fn own_lines(lines: [Text], body_start: Size) -> List<Text> {
  claim result.size == lines.size
  claim every at in 0..lines.size {
    if at < body_start or is_quoted(lines, body_start, at) {
      result[at] == ""
    } else {
      result[at] == lines[at]
    }
  }

  var own = List<Text>(), is_history = false
  for at, line in lines {
    invariant is_history == any above in body_start..at { is_opening(lines, above) }

    if at >= body_start and opens_history(lines, at) { is_history = true }
    own.push(if at < body_start or is_history or has_quote_mark(line) { "" } else { line })
  }

  own
}
