import ../samples/samples { first_desk, received }
import ./stops { Origins }

test "an email is taken in once, however its lines end" {
  var desk = first_desk()
  expect desk.receive("Hello\nthere", received) == :added(1008)
  expect desk.receive("Hello\r\nthere\r\n", received) == :duplicate(1008)
  expect desk.receive(" \n", received) == :empty
  expect desk.receive("x".repeat(100_001), received) == :too_long
  expect desk.requests.size == 8
}

test "a correction keeps the text as it first came" {
  var desk = first_desk()
  _ = desk.receive("One", received)
  desk.revise(1008, :text("Two"))
  desk.revise(1008, :text("Three"))
  expect desk.request(1008)?.original == "One"
  expect desk.receive("One", received) == :duplicate(1008)
  desk.revise(1008, :text("One"))
  expect desk.request(1008)?.original is none
}

test "an email may be just as long as the limit" {
  var desk = first_desk()
  expect desk.receive("x".repeat(100_000), received) == :added(1008)
}

test "a correction forgets the order, since the lines may now begin other stops" {
  var desk = first_desk()
  desk.revise(1002, :order([6, 11, 7]))
  desk.revise(1002, :text(samples.prairie))
  expect desk.request(1002)?.order == [6, 11, 7]
  desk.revise(1002, :text(samples.prairie.replace("Hi all", "Hi\nall")))
  expect desk.request(1002)?.order.size == 0
}

test "a stop is put back however often it was skipped, and only a correction clears the others" {
  var desk = first_desk()
  for line in [6, 7, 6] { desk.revise(1002, :skip(line)) }
  desk.revise(1002, :put_back(6))
  desk.revise(1002, each(:trailer(2), :layout(4), :order([6, 11, 7]), :text(samples.prairie)))
  expect desk.request(1002)?.skips == [7]
  desk.revise(1002, :text(samples.prairie.replace("Hi all", "Hello")))
  expect desk.request(1002)?.skips.size == 0
}

test "a deleted email isn't brought back twice, and its number isn't used again" {
  var desk = first_desk()
  gone = desk.requests.remove(6)
  expect desk.receive(gone.text, received) == :added(1008)
  desk.restore([gone, Request { ..gone, id: 1001, text: "Other" }])
  expect desk.requests.map(request => request.id) == [1001, 1002, 1003, 1004, 1005, 1006, 1008]
}

// The page saved this before a value could be worked out.
const older_desk: Str = embed "older_desk.json"

test "an older desk opens, with its layout and its released load as they were" {
  desk = json.decode<Desk>(older_desk)
  expect desk.layouts == first_desk().layouts[..1] and desk.layouts[0].freight == :at_every_stop
  expect desk.requests[0].skips.is_empty() and desk.requests[0].released_skip_count == 0
  load = desk.requests[0].released else panic("it was released")
  expect load.route.map(stop => (Int(stop.pallets), stop.origins))
    == [(10, Origins {}), (10, Origins {})]
}
