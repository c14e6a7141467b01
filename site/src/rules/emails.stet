// An email as it was pasted, with or without its header.
import time { Date }
import ./dates { Calendar }
import ./quoting { header_name }
import ./stops { Span }
import ./tokens

pub type Email {
  pub readonly lines: List<Text>,
  pub readonly body_start: Size,
  // This is `lines` with the header and all that's quoted blanked. Stops are only read from here.
  pub readonly own: List<Text>,
}
  claim @own.size == @lines.size
  claim @body_start <= @lines.size and is_one_header(@lines, @body_start)
  claim every at in 0..@lines.size {
    if quoting.is_own(@lines, @body_start, at) { @own[at] == @lines[at] } else { @own[at] == "" }
  }

// Older messages are only looked for under the header, so it mustn't reach into one. It has nothing
// but a header's lines, and none of them twice.
spec fn is_one_header(lines: [Text], size: Int) -> Bool {
  every at in 0..size { continues_header(lines, at) }
}

spec fn continues_header(lines: [Text], at: Int) -> Bool {
  name = header_name(lines[at])
  name is "from" | "to" | "cc" | "reply-to" | "subject" | "date" | "sent" | "importance"
    and every above in 0..at { header_name(lines[above]) != name }
}

pub spec fn Email.is_own(self, line: Int) -> Bool { quoting.is_own(@lines, @body_start, line) }

// Evens out the line ends and the unusual spaces that mail programs put on the clipboard.
pub fn tidy(text: Str) -> Text {
  var plain = text.replace("\r\n", "\n").replace("\r", "\n")
  for space in ["\u{a0}", "\u{2009}", "\u{202f}"] { plain = plain.replace(space, " ") }
  for unseen in ["\u{200b}", "\u{feff}"] { plain = plain.replace(unseen, "") }
  plain.trim()
}

pub fn Email.new(text: Str) -> Email {
  claim result.lines == tidy(text).lines()

  plain = tidy(text)
  lines = plain.lines().map(line => Text(line))
  body_start = header_size(lines)
  Email { own: quoting.own_lines(lines, body_start), lines, body_start }
}

fn header_size(lines: [Text]) -> Size {
  claim result <= lines.size and is_one_header(lines, result)
  claim if 0 < result < lines.size { not continues_header(lines, result) }

  var names = List<Text>()
  for line in lines {
    name = header_name(line)
    is_known =
      name is "from" | "to" | "cc" | "reply-to" | "subject" | "date" | "sent" | "importance"

    // A name that comes again belongs to the body, or to an older message.
    if not is_known or names.has(name) { break }
    names.push(name)
  }

  is_header = names.has("subject") or lines[..names.size].any(line => line.has('@'))
  if is_header { names.size } else { 0 }
}

fn Email.header(self, name: Str) -> Text? {
  line = try @lines[..@body_start].first_where(line => header_name(line) == name)
  Text((try line.cut(':').1).trim())
}

pub fn Email.subject(self) -> Text? { @header("subject") }

pub fn Email.is_subject(self, at: Int) -> Bool {
  at < @body_start and header_name(@lines[at]) == "subject"
}

pub data Sender { name: Text, address: Text }

const brackets = ascii_set(" \"<>[]()")

pub fn Email.sender(self) -> Sender? {
  from = try @header("from")
  parts = from.split_in(brackets)
  written = try parts.last_where(part => part.has('@'))
  address = written.trim_prefix("mailto:").lower_ascii()
  name = from.cut_text(written).0.trim_chars(brackets)
  Sender { name: if name.is_empty() { address } else { name }, address }
}

// These have a domain in many countries, such as yahoo.ca.
const mail_brands: List<Text> = [
  "gmail", "googlemail", "outlook", "hotmail", "live", "msn", "yahoo", "ymail", "aol", "icloud",
  "me", "proton", "protonmail", "comcast", "att", "gmx", "fastmail", "yandex",
]

// A shipper could have one of these names under another ending.
const mail_hosts: List<Text> = [
  "mac.com", "mail.com", "zoho.com", "pm.me", "sbcglobal.net", "bellsouth.net", "verizon.net",
  "cox.net", "charter.net", "earthlink.net", "frontier.com", "windstream.net", "centurylink.net",
  "rogers.com", "shaw.ca", "sympatico.ca", "videotron.ca", "telus.net", "bell.net",
  "btinternet.com", "orange.fr", "web.de", "t-online.de", "qq.com",
]

// Colleagues share a layout, so it's saved under their domain. Two people at Gmail don't.
pub fn Sender.company(self) -> Text {
  domain = @address.cut_last('@').1 else ""
  is_public = mail_brands.has(domain.cut('.').0) or mail_hosts.has(domain)
  if is_public { @address } else { domain }
}

// The day in the header. A date in figures is ignored, since its order isn't known.
pub fn Email.sent(self, today: Date) -> Date? {
  words = tokens.tokenize(try (@header("date") else @header("sent")))
  (us, other) =
    (Calendar { sent: today, is_day_first: false }, Calendar { sent: today, is_day_first: true })
  start =
    try words.find_where(word => word.shape != :symbol and dates.weekday_named(word.text) is none)
  (date, _) = try us.read_date(words[start..])
  if other.read_date(words[start..])?.0 == date { date } else { none }
}

pub type Zone = header | own | quoted

pub fn Email.zone(self, at: Int) -> Zone {
  if at < @body_start { :header } else if @own[at] == @lines[at] { :own } else { :quoted }
}

pub fn Email.text_at(self, span: Span) -> Text { @own[span.line][span.start..span.end] }

// A released load's spans were saved, and may be on lines that have since come to count as quoted.
pub fn Email.written_at(self, span: Span) -> Text { @lines[span.line][span.start..span.end] }

pub fn Email.first_quoted(self) -> Int? {
  for at in 0..@lines.size {
    if @zone(at) == :quoted { return at }
  }

  none
}
