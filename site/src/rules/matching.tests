import ../samples/samples
import ./layouts { Habits, Label, Wording }
import ./tenders { split_tender, split_with }

fn chosen(text: Str, more: [Layout] = []) -> Text? {
  choose_layout(Email(text), samples.first_desk().layouts + more, samples.received)?.name
}

fn body(text: Str) -> Text { text.cut_text("\n\n").1 else "" }

test "an email is matched to its own company's layout" {
  expect chosen(each(samples.valley_run, samples.valley_renamed)) == "Valley Crest"
  expect chosen(samples.harbor_first) is none
  expect chosen(samples.valley_run.replace("@valleycrest", "@other")) is none
}

test "a company with two layouts gets the one that reads the email" {
  table_layout = Layout { ..samples.first_desk().layouts[1], id: 9, company: "valleycrest.example" }
  expect chosen(samples.valley_run, more: [table_layout]) == "Valley Crest"
  expect chosen(samples.nordlac.replace("@nordlac", "@valleycrest"), more: [table_layout])
    == "Nordlac Paper"
}

test "a body with no header is matched by its labels" {
  expect chosen(body(samples.prairie)) == "Prairie Feed"
  expect chosen(body(samples.valley_renamed)) == "Valley Crest"
  expect chosen(each(body(samples.harbor_first), "Lunch?")) is none
}

test "a body with no header isn't matched if two layouts would give it different dates" {
  month_first = Layout { ..samples.first_desk().layouts[1], id: 9, habits: Habits {} }
  text = body(samples.nordlac).replace("13/01", "12/01")
  expect chosen(text) == "Nordlac Paper"
  expect chosen(text, more: [month_first]) is none
}

// The layout that `second` gets, once `first` has taught one.
fn chosen_after(first: Str, second: Str) -> Text? {
  company = Email("From: {first}").sender()?.company()
  taught = Layout { ..samples.first_desk().layouts[1], id: 9, name: "First", company }
  chosen(samples.nordlac.replace("luc@nordlac.example", second), more: [taught])
}

test "two shippers with one phone company don't share a layout" {
  expect chosen_after("luc@sbcglobal.net", "dale@sbcglobal.net") is none
}

test "at any common mail host, a layout is its own sender's and nobody else's" {
  host = each(
    "gmail.com",
    "googlemail.com",
    "outlook.fr",
    "hotmail.co.uk",
    "yahoo.com.mx",
    "ymail.com",
    "icloud.com",
    "mac.com",
    "aol.com",
    "mail.com",
    "zoho.com",
    "fastmail.com",
    "pm.me",
    "att.net",
    "bellsouth.net",
    "verizon.net",
    "cox.net",
    "charter.net",
    "earthlink.net",
    "frontier.com",
    "windstream.net",
    "centurylink.net",
    "rogers.com",
    "shaw.ca",
    "sympatico.ca",
    "videotron.ca",
    "telus.net",
    "bell.net",
    "btinternet.com",
    "orange.fr",
    "web.de",
    "t-online.de",
    "qq.com",
  )

  expect chosen_after("luc@{host}", "luc@{host}") == "First"
  expect chosen_after("luc@{host}", "dale@{host}") is none
}

test "colleagues share a layout though their domain begins like a host's" {
  domain = each("mail.acme.example", "shaw.example", "orange.example")
  expect chosen_after("luc@{domain}", "dale@{domain}") == "First"
}

test "a layout that reads a value is chosen over a newer one that works it out" {
  own = samples.first_desk().layouts[0]
  net = Wording { field: :weight, labels: [Label { field: :weight, place: :colon, text: "Net" }] }
  reads = Layout {
    ..own,
    id: 8,
    name: "Reads",
    wordings: own.wordings + [net],
    habits: Habits { bare_unit: :pound },
  }

  works_out = Layout { ..own, id: 9, name: "Works out", freight: :may_be_once }
  text = split_with([(14, "Pallets: 10\nNet: 20,000"), (19, "Pallets: 12\nNet: 21,500")])
  expect chosen(text, more: [reads, works_out]) == "Reads"
  expect chosen(each(split_tender, body(split_tender)), more: [reads, works_out]) == "Works out"
}
