// Turns a saved .eml file into the text that copying the email would have given.
import extra/mime

// It's none if the file is damaged, or has no plain-text part. A damaged one may have lost stops.
pub fn as_pasted(file: [u8]) -> Text? {
  (message, problems) = mime.parse(file, mime.Limits {})
  parts =
    message.body_parts("text/plain").filter(part => part.headers.content_type() == "text/plain")
  if not problems.is_empty() or parts.is_empty() { return none }

  header = ["From", "Date", "Subject"].filter_map(
    name => some("{name}: {try message.headers.get_text(name)}\n")
  )
  "{header.join("")}\n{parts.map(part => part.text_lossy()).join("\n")}"
}

test "a file's encodings are undone, and its routing headers are dropped" {
  file = "Received: by relay\r\nFrom: a@b.example\r\nSubject: =?utf-8?Q?Qu=C3=A9bec?=\r\n"
    + "Content-Transfer-Encoding: quoted-printable\r\n\r\nPallets: 1=\r\n2"
  expect as_pasted(file) == "From: a@b.example\nSubject: Québec\n\nPallets: 12"
  expect as_pasted("Content-Type: text/html\r\n\r\n<p>Pallets: 12</p>") is none
}

test "a file that's cut short isn't read" {
  start = "Content-Type: multipart/mixed; boundary=b\r\n\r\n--b\r\n\r\nPallets: 12\r\n"
  expect as_pasted("{start}--b--\r\n") == "\nPallets: 12"
  expect as_pasted(start) is none
}
