const today = Date { year: 2027, month: 3, day: 1 }

pub fn own_text(text: Str) -> List<Text> { Email(text).own.filter(line => not line.is_empty()) }

test "the header gives the sender, the subject and the day" {
  email = Email(
    "From: \"Ruiz, Ana\" <Ana@Acme.example>\r\nSent: Friday, February 26, 2027 4:02 PM\r\nSubject: Load: 12\r\n\r\nHello"
  )
  expect email.sender() == Sender { name: "Ruiz, Ana", address: "ana@acme.example" }
  expect email.subject() == "Load: 12"
  expect email.sent(today) == Date.of(2027, 2, 26)
  expect email.own == ["", "", "", "", "Hello"]
}

test "a header's date is used only if it's plain which day it is" {
  expect Email("Subject: A\nDate: Thu, 7 Jan 2027 10:00:00 -0600").sent(today)
    == Date.of(2027, 1, 7)
  expect Email("Subject: A\nDate: 1/2/2027").sent(today) is none
}

test "colleagues share a company, and people at Gmail don't" {
  expect Email("From: Ann [mailto:ann@acme.example]").sender()?.company() == "acme.example"
  host = each("gmail", "outlook", "hotmail", "yahoo", "aol", "icloud")
  expect Email("From: ann@{host}.com").sender()?.company() == "ann@{host}.com"
}

test "the company is that of the address, and not of a name that looks like one" {
  expect Email("From: \"bo@bolt.example\" <ann@acme.example>").sender()?.company() == "acme.example"
}

test "a load's own From and To aren't taken for a header" {
  expect own_text("From: Fresno\nTo: Reno\n\nFrom: Elko\nDate: 3/4").size == 4
}
