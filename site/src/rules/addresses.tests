import ./forms { gap_after }

test "an address that's still to be confirmed isn't read" {
  address = "{each("TBD", "TBA", "tbc")}, Reno"
  expect gap_after("12  Main St", address, :address) == :unreadable(address)
}

test "an address that points to another stop isn't read" {
  expect gap_after("12  Main St", "Same as stop 2", :address) == :unreadable("Same as stop 2")
}

test "a digit or a comma doesn't make a place of words that aren't one" {
  words = each(
    "Same as above",
    "SAME AS PICKUP",
    "See BOL",
    "See attached",
    "To be confirmed",
    "To be advised",
    "T.B.D.",
    "Will advise",
    "7am sharp",
    "14:00 appt",
  )

  address = "{words}{each(" 2", " #4471", ", call first", ", Reno")}"
  expect gap_after("12  Main St", address, :address) == :unreadable(address)
}

test "an address is read though it has a word such as “see” or “same”" {
  address = each(
    "See's Candies, 210 El Camino Real",
    "Same Day Foods, 4 Elm St",
    "12 Main St, Reno, NV 89502 (same as last week)",
  )

  expect gap_after("12  Main St", address, :address) is none
}
