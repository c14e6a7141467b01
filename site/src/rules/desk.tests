import ../samples/samples { first_desk, received }

test "an email is taken in once, however its lines end" {
  var desk = first_desk()
  expect desk.receive("Hello\nthere", received) == :added(1008)
  expect desk.receive("Hello\r\nthere\r\n", received) == :duplicate(1008)
  expect desk.receive(" \n", received) == :empty
  expect desk.receive("x".repeat(100_001), received) == :too_long
  expect desk.requests.size == 8
}

test "a correction keeps the text as it first came" {
  var desk = first_desk()
  _ = desk.receive("One", received)
  desk.revise(1008, :text("Two"))
  desk.revise(1008, :text("Three"))
  expect desk.request(1008)?.original == "One"
  expect desk.receive("One", received) == :duplicate(1008)
  desk.revise(1008, :text("One"))
  expect desk.request(1008)?.original is none
}
