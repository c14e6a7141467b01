import ../samples/samples
import ./emails { Email, own_text }
import ./explaining { cautions, why_held }
import ./forms { gap_after, pickup, read_text }
import ./tenders { ready, reviewed, tender, tender_addresses, tender_stops }

test "everything under the start of an older message is quoted" {
  opening = each(
    "-----Original Message-----",
    "---------- Forwarded message ---------",
    "Begin forwarded message:",
    "On Mon, Mar 1, 2027 at 9:00 AM Ann <ann@acme.example> wrote:",
    "---- On Mon, 01 Mar 2027 Ann wrote ----",
    "Le 1 mars 2027, Ann a écrit\u{a0}:",
    "Am 01.03.2027 schrieb Ann:",
    "From: Ann <ann@acme.example>",
    "From: Ann Ruiz\nSent: Monday",
    "*From:* Ann Ruiz\n*Date:* Monday\n*To:* Bo\n*Subject:* Load",
  )

  expect own_text("From: bo@acme.example\n\nNew\n{opening}\n\nPickup 1\nPallets: 4") == ["New"]
}

test "each banner that README.md lists begins an older message" {
  banner = each(
    "Original Message",
    "Forwarded message",
    "Begin forwarded message",
    "Previous message",
    "Reply message",
    "Message d'origine",
    "Message transféré",
    "Mensaje original",
    "Mensaje reenviado",
    "Ursprüngliche Nachricht",
  )

  opening = each("{banner}", "----- {banner} -----", "----- {banner} from Ann -----")
  expect own_text("New\n{opening}\nPickup 1") == ["New"]
}

test "each ending that README.md lists begins an older message" {
  ending = each("wrote:", "writes:", "a écrit :", "a écrit:", "escribió:")
  expect own_text("New\nAnn {ending}\nPickup 1") == ["New"]
}

test "a second header has an address, or a time or subject within five lines" {
  from = each("From", "De", "Von")
  expect own_text("New\n{from}: ann@acme.example\nPickup 1") == ["New"]

  name = each("Sent", "Subject", "Objet", "Asunto", "Betreff")
  expect own_text("New\n{from}: Ann\n{"Bo\n".repeat(4)}{name}: Monday\nPickup 1") == ["New"]
  expect own_text("New\n{from}: Ann\n{"Bo\n".repeat(5)}{name}: Monday\nPickup 1").size == 9
}

test "no odd space or line end hides a quotation" {
  (odd, end) =
    (each("\u{a0}", "\u{2009}", "\u{202f}", "\u{200b}", "\u{feff}", "\t"), each("\n", "\r\n", "\r"))
  expect own_text("New{end}{odd}> Old{end}Answer{end}Ann wrote:{odd}{end}Old") == ["New", "Answer"]
}

test "an older header straight under the email's own is quoted" {
  expect own_text("From: bo@acme.example\nSubject: Fw\nFrom: ann@acme.example\n\nPickup 1")
    .is_empty()
}

test "a header ends at an opening, even with no blank line between them" {
  opening = each("-----Original Message-----", "Ann wrote:", "Begin forwarded message:")
  email = Email("From: bo@acme.example\n{opening}\nSubject: Old\nPickup 1")
  expect email.body_start == 1 and email.subject() is none
  expect email.own == ["", "", "", ""]
}

test "an answer between quoted lines is kept" {
  expect own_text("> Pallets: 4\nPallets: 6\n  >> Ann wrote:\nThanks") == ["Pallets: 6", "Thanks"]
}

test "a sentence about an older message doesn't start one" {
  expect own_text("Original message had the wrong count.\nPallets: 6").size == 2
}

table Writer | written: Str {
  full       | "Marisol Vega"
  inverted   | "\"Vega, Marisol I.\""
  lower      | "dispatch"
  company    | "Fruit of the Valley AS"
  department | "Valley Crest Rates"
  accented   | "José de la Peña"
}

table Stamp | written: Str {
  american  | "1/7/2027 3:20 PM"
  seconds   | "01/07/27 03:20:15 p.m."
  european  | "07.01.2027 15:20"
  iso       | "2027-01-07 15:20 -0800"
  spelled   | "Thursday, January 7th, 2027 at 3:20pm PST"
  mail      | "Thu, 7 Jan 2027 23:20:00 +0000 (UTC)"
}

test "a reply's own words end at any opening that's known, whoever wrote it and when" (
  writer: Writer,
  stamp: Stamp,
  is_indented: Bool,
) {
  (name, when) = (writer.written, stamp.written)
  mailbox = "{name} <ann@acme.example>"
  opening = each(
    "On {when}, {mailbox} wrote:",
    "From: {name}\nSent: {when}",
    "{name} wrote on {when}:",
    "{mailbox} wrote on {when}:",
    "Quoting {mailbox}:",
    "Quoting ann@acme.example:",
    "-----Reply Message-----",
    "*{name} wrote:*",
    "On {when}, {mailbox} wrote:Hello",
    "{when} {mailbox}:",
    "Il giorno {when} {mailbox} ha scritto:",
    "Op {when} schreef {mailbox}:",
    "Em {when}, {mailbox} escreveu:",
    "{mailbox} schrieb am {when}:",
    "Den {when} skrev {mailbox}:",
    "----- Message from {mailbox} on {when} -----",
    "----- Forwarded by {name} on {when} -----",
    "——— Original Message ———",
    "-----Message d’origine-----",
    "From: {name}\n\nDate: {when}\n\nTo: Bo\n\nCc: Cy\n\nSubject: Limes",
    "Da: {mailbox}\nInviato: {when}",
    "Van: {name}\nVerzonden: {when}",
    ">>> {mailbox} {when} >>>",
    ">>> {name} {when} >>>",
  )

  pad = if is_indented { "  " } else { "" }
  expect own_text("New\n> Old\nAnswer\n{pad}{opening}{pad}\nPickup 1\n\nPallets: 4")
    == ["New", "Answer"]

  // Behind a ">", it ends with that quotation.
  mark = each(">", "> ", ">>> ")
  marked = opening.lines().map(line => "{mark}{line}").join("\n")
  expect own_text("New\n{marked}\n> Old\nAnswer\n> Old") == ["New", "Answer"]
}

test "a line that only resembles an opening doesn't end a reply" (stamp: Stamp) {
  when = stamp.written
  line = each(
    "As I wrote on {when}:",
    "As Marisol wrote on {when}:",
    "Here are the stops we wrote on {when}:",
    "Marisol wrote on {when} that these are the stops:",
    "Marisol wrote on {when}.",
    "The driver wrote on BOL 4471:",
    "Quoting Tender 88300:",
    "Quoting $2.10 a mile @ 300 miles:",
    "Quoting for Reno is done by ann@acme.example:",
    "Quoting the rate agreed with Ann <ann@acme.example>:",
    "Thanks for quoting Ann <ann@acme.example>:",
    "Email the POD to Ann <ann@acme.example> for these:",
    "Send your POD to Ann <ann@acme.example> by {when}:",
    "Ann <ann@acme.example> is out until {when}.",
    "Van: 53 ft, ask ann@acme.example",
    "Message from the shipper: no lumpers",
    "On the BOL the driver wrote: two short",
    ">>>",
    ">>> URGENT: deliver by 3:00 >>>",
    ">>> Ann <ann@acme.example>",
  )

  expect own_text("New\n{line}\nPickup 1").last() == "Pickup 1"
}

test "a value under its label isn't taken from a quoted line" {
  expect gap_after("Pallets: 4", "Pallets:\n4", :pallets) is none
  expect gap_after("Pallets: 4", each("Pallets:\n> 4", "Pallets:\nAnn wrote:\n4"), :pallets)
    == :blank
  found = read_text(pickup.replace("Main St", "Main St,\n> Reno, NV 89502"))
  expect found.drafts[0].address == :known("12 Main St")
}

test "a reply that only quotes a load has no stops" {
  text = samples.valley_run.replace("Morning!", "Thanks!\n-----Original Message-----\n")
  expect why_held(reviewed(text))?.starts_with("This email has no stops of its own.") == true
}

test "an older message with no quote marks adds no stops" {
  opening = each(
    "Marisol Vega wrote on 1/7/2027 3:20 PM:",
    "Quoting Marisol Vega <marisol@valleycrest.example>:",
    "----- Reply message -----",
    ">>> Marisol Vega <marisol@valleycrest.example> 1/7/2027 3:20 PM >>>",
  )

  :ready(load) =
    tender("{tender_stops}\n\n{opening}\n\n{tender_stops}").verdict else panic("it's ready")
  expect explaining.summary(load) == "2 stops. 10 pallets on, 10 off. 9,000 lb at its heaviest."
}

test "an older message adds no stops if its opening is bold, verbless or double-spaced" {
  opening = each(
    "*Marisol Vega wrote:*",
    "2027-01-07 15:20 GMT-08:00 Marisol Vega <marisol@valleycrest.example>:",
    "From: Marisol Vega\n\nDate: Thursday\n\nTo: Dispatch\n\nSubject: Tender",
  )

  expect ready(tender("{tender_stops}\n\n{opening}\n\n{tender_stops}"), :address)
    == tender_addresses
}

test "a stop that an unknown kind of quotation repeats is pointed out" {
  older = tender_stops.replace("1/1", each("1/1", "1/2")).replace("Acme", each("Acme", "ACME"))
  mark = each("", "| ", "» ")
  quoted = older.lines().map(line => "{mark}{line}").join("\n")
  found = tender("{tender_stops}\n\nEarlier today\n\n{quoted}")
  expect cautions(found)
    .has("Stops 1 and 3 are both a pickup at one address. Is one from an older message?")
}

test "a sentence that says “wrote on” or “quoting” hides no stops" {
  sentence =
    each("As I wrote on Monday, here are the stops:", "Quoting you the usual rate for these:")
  expect ready(tender("{sentence}\n{tender_stops}"), :address) == tender_addresses
}
