import ../samples/samples { received }
import ./explaining
import ./selecting
import ./tenders { all_words }
import ./tracing

// Clicks each word with the pen that the page asks for, and returns the stops that are then read.
fn follow_prompts(text: Str, clicks: [Str], freight: Freight = :at_every_stop) -> List<Text> {
  email = Email(text)
  var lesson = Lesson { ..Lesson.from_scratch(email), freight }
  for click in clicks {
    layout = lesson.layout(email, received)
    pen = next_prompt(layout, reading.read_email(email, layout, received))?.pen
      else panic("it asks")
    word =
      all_words(email).first_where(span => email.text_at(span) == click) else panic("it's there")
    spans = selecting.clicked(email, word, pen.field else panic("it knows these headings"))
    _ = lesson.add(email, Mark { pen, spans })
  }

  found = reading.read_email(email, lesson.layout(email, received), received)
  if found.headless() is not none { return [] }
  found.drafts.map(
    draft => "{draft.kind.name}; {Field.all.map(field => explaining.describe(draft, field)).join("; ")}"
  )
}

const acme_and_bolt: List<Text> = [
  "pickup; Acme, 15 Mill Rd; Tue Jan 12, 08:00–12:00; 6 pallets; 900 lb",
  "delivery; Bolt, 20 Bay St; Wed Jan 13, 09:00–11:00; 6 pallets; 900 lb",
]

test "the address may follow the heading on its line" {
  link = each(": ", " - ", "\n")
  text = """
    Pickup #1{link}Acme, 15 Mill Rd
    Appt 1/12 08:00-12:00
    6 plts / 900 lbs

    Delivery #1{link}Bolt, 20 Bay St
    Appt 1/13 09:00-11:00
    6 plts / 900 lbs
    """
  expect follow_prompts(text, ["Mill", "1/12", "6", "900", "Bay"]) == acme_and_bolt
}

test "every label may begin with the heading's own word" {
  text = """
    Pickup address: Acme, 15 Mill Rd
    Pickup window: 1/12 8-12
    Pallets: 6
    Weight: 900 lb

    Delivery address: Bolt, 20 Bay St
    Delivery window: 1/13 9-11
    Pallets: 6
    Weight: 900 lb
    """
  expect follow_prompts(text, ["Mill", "1/12", "6", "900", "Bay", "1/13"]) == acme_and_bolt
}

test "a form's two columns may be pasted with tabs between them" {
  text = "PICKUP\nSite\tAcme, 15 Mill Rd\nWhen\t1/12 8-12\nSkids\t6\nLbs\t900\n"
    + "DROP\nSite\tBolt, 20 Bay St\nWhen\t1/13 9-11\nSkids\t6\nLbs\t900"
  expect follow_prompts(text.replace("\t", each("\t", "     ")), ["Mill", "1/12", "6", "900"])
    == acme_and_bolt
}

test "labels may share a line with only spaces between them" {
  text = "PU 1   Site: Acme, 15 Mill Rd   When: 1/12 8-12   Qty: 6   Wt: 900#\n"
    + "DEL 1   Site: Bolt, 20 Bay St   When: 1/13 9-11   Qty: 6   Wt: 900#"
  expect follow_prompts(text, ["Mill", "1/12", "6", "900#"]) == acme_and_bolt
}

test "the samples' layouts can be taught by clicks" {
  expect follow_prompts(samples.valley_run, ["Orchard", "6-9am", "14", "23,800", "5-8am"])[4]
    == "delivery; Wasatch Foods, 975 S 4400 W, Salt Lake City, UT 84104; Thu Jan 14, at 07:30; 12 pallets; 19,900 lb"
  expect follow_prompts(samples.nordlac, ["Mill,", "12/01/2027", "8", "600"])[3]
    == "delivery; Hudson Carton, 9 Erie Blvd, Albany, NY; Wed Jan 13, 14:00–17:00; 15 pallets; 34,723 lb"
  expect follow_prompts(samples.prairie, ["Elevator", "7-9am.", "8", "16,000"])[2]
    == "pickup; Cloud Salt, 45 Mill St, Concordia KS; Wed Jan 13, 13:00–15:00; 6 pallets; 12,000 lb"
}

test "a click on any word of an Ontario address teaches its sentence" {
  address = "Acme, 15 Mill Rd, Toronto, ON{each(" M5V 2T6", "")}"
  text = """
    Pick up 6 pallets (900 lb) at {address} on 1/12 8-12.
    Drop 6 pallets (900 lb) at Bolt, 20 Bay St on 1/13 9-11.
    """
  expect follow_prompts(text, [each(address.words().list()), "1/12", "6", "900"])
    == acme_and_bolt.map(stop => stop.replace("Acme, 15 Mill Rd", address))
}

const debris: List<Text> = ["", "\n", "\n> ", ":", "|", "\t", "  ", "é", "–", "(", "#", "7", " at "]

data Damage { at: u16, removed: u8, added: u8 }

fn damaged(text: Str, damage: [Damage]) -> Text {
  var result = Text(text)
  for one in damage {
    before = Text(result.first_bytes(Int(one.at) * 37 % (result.size + 1)))
    after = Text(result.last_bytes(max(result.size - before.size - Int(one.removed) % 9, 0)))
    result = before + debris[Int(one.added) % debris.size] + after
  }

  result
}

test "whatever is clicked in a damaged email, all that's read is traced to its own words" (
  damage: List<Damage>,
  clicks: [(Field, u16); 4],
  freight: Freight,
) {
  email = Email(damaged(each(samples.valley_reply, samples.nordlac, samples.prairie), damage))
  words = all_words(email)
  if words.is_empty() { return }
  var lesson = Lesson { ..Lesson.from_scratch(email), freight }
  for (field, pick) in clicks {
    spans = selecting.clicked(email, words[Int(pick) * 7 % words.size], field)
    _ = lesson.add(email, Mark { pen: pen_for(field), spans })
  }

  found = reading.read_email(email, lesson.layout(email, received), received)
  for stroke in tracing.strokes(found) {
    expect email.zone(stroke.span.line) == :own and not email.text_at(stroke.span).is_empty()
  }
}

test "hours that have a label of their own are asked for" {
  text = "PICKUP\nSite: Acme, 15 Mill Rd\nDay: 1/12\nHours: 8-12\nSkids: 6\nLbs: 900\n\n"
    + "DROP\nSite: Bolt, 20 Bay St\nDay: 1/13\nHours: 9-11\nSkids: 6\nLbs: 900"
  expect follow_prompts(text, ["Mill", "1/12", "6", "900", "8-12"]) == acme_and_bolt
}

const bare_stops =
  "PICKUP\nSite: Acme, 15 Mill Rd\nWhen: 1/12 8-12\n\nDROP\nSite: Bolt, 20 Bay St\nWhen: 1/13 9-11"

test "a value outside every stop teaches its label" {
  text = each(
    "Skids: 6\nGross: 900 lb\n\n{bare_stops}",
    "{bare_stops}\n\nTotal skids: 6\nTotal weight: 900 lb",
    "{bare_stops}\nTotal: 6 skids, 900 lb",
    "Type | Site | When | Skids | Lbs\nPU | Acme, 15 Mill Rd | 1/12 8-12 | |\nDEL | Bolt, 20 Bay St | 1/13 9-11 | |\nTotal | | | 6 | 900",
  )

  expect follow_prompts(text, ["Mill", "1/12", "6", "900"], freight: :may_be_once) == acme_and_bolt
}

test "a total's label under the last stop isn't learned as a part of that stop's" {
  text = "{bare_stops}\nPallets: 06\n\n{each("Skids", "Total skids")}: 6\nGross: 900 lb"
  email = Email(text)
  var lesson = Lesson { ..Lesson.from_scratch(email), freight: :may_be_once }
  for (click, field) in [
    ("Mill", Field.address),
    ("1/12", :window),
    ("06", :pallets),
    ("6", :pallets),
    ("900", :weight),
  ] {
    word =
      all_words(email).first_where(span => email.text_at(span) == click) else panic("it's there")
    expect lesson.add(email, Mark {
      pen: pen_for(field),
      spans: selecting.clicked(email, word, field),
    })
  }

  found = reading.read_email(email, lesson.layout(email, received), received)
  expect found.route()?.size == 2
    and found.totals.map(total => total.figure()) == [some(6), some(900)]
}

test "a renamed label that holds a stop is asked for" {
  text = bare_stops.replace("8-12", "8-12\nSkids: 6\nLbs: 900") + "\nNet kg: 408.2"
  expect follow_prompts(text, ["Mill", "1/12", "6", "900", "408.2"], freight: :may_be_once)
    == acme_and_bolt
}

test "sentences that go straight to their addresses are taught with their total" {
  text = "We have 6 skids (900 lb).\nPick up at Acme, 15 Mill Rd on 1/12 8-12.\nDrop at Bolt, 20 Bay St on 1/13 9-11."
  expect follow_prompts(text, ["Mill", "1/12", "6", "900", "Bay"], freight: :may_be_once)
    == acme_and_bolt
}
