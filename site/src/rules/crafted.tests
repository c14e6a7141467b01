// Emails that are made to be slow, by repeating one thing up to the size limit. These tests fail
// by running out of time. slow/freezes.py times the same emails in a browser.
import json { Json }
import ../samples/samples
import ./desk
import ./explaining
import ./layouts { Freight }
import ./stops { Field }
import ./teaching { Lesson }
import ./tenders { reviewed, reviewed_once }
import ./tracing

// Each part is some text and how often it comes. A "%" in it is a different word each time.
data Crafted { name: Text, sender: Text, parts: List<(Text, Int)> }
Crafted is Json

const catalog: Str = embed "crafted.json"

fn all() -> List<Crafted> { json.decode<List<Crafted>>(catalog) }

pub fn names() -> List<Text> { all().map(one => one.name) }

fn nth_word(number: Int) -> Text {
  [676, 26, 1].map(unit => "{Char(u8(97 + number / unit % 26))}").join("")
}

pub fn text_of(name: Str) -> Text {
  one = all().first_where(other => other.name == name) else panic("it's in the catalog")
  var text = if one.sender.is_empty() { "" } else { "From: ann@{one.sender}\nDate: 8 Jan 2027\n\n" }
  for (part, count) in one.parts {
    for number in 0..count { text += part.replace("%", nth_word(number)) }
  }

  text
}

test "no email within the size limit is slow to read, explain or cite" {
  text = text_of(each(names()))
  expect text.size <= desk.max_email_bytes
  found = reviewed(text, freight: each(Freight.all))
  expect (explaining.why_held(found) is none) == (found.verdict is :ready(_))
  expect explaining.cautions(found).size <= text.size
  for draft in found.reading.drafts {
    for field in Field.all {
      // Each source adds its line's number and some punctuation, and no text is quoted twice.
      most = text.size + 25 * tracing.sources_of(found.reading.drafts, draft, field).size
      expect tracing.account_for(found.email, found.reading.drafts, draft, field).size <= most
    }
  }
}

test "no email within the size limit is slow to begin a lesson on" {
  text = text_of(each(names()))
  found = reviewed(text, freight: each(Freight.all))
  lesson =
    found.layout.map(layout => Lesson.adding_to(layout)) else Lesson.from_scratch(found.email)
  expect lesson.layout(found.email, samples.received).wordings == lesson.base.wordings
}

test "no email within the size limit is slow to read with 200 of its lines skipped" {
  found = reviewed_once(text_of(each(names())), skips: List.filled_by(200, at => 3 + at * 2))
  expect (explaining.why_held(found) is none) == (found.verdict is :ready(_))
  expect explaining.cautions(found).size <= desk.max_email_bytes
  expect found.lineup.size == found.reading.drafts.size + found.skip_count
}
