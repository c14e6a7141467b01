// A small layout and one stop in it, for the tests that change one value at a time.
import time { Date }
import ./drafts { Gap }
import ./emails { Email }
import ./layouts { Heading, Label, Layout, Wording }
import ./reading { Reading, read_email }
import ./stops { Field }

pub const today = Date { year: 2027, month: 3, day: 1 }

pub fn wording(field: Field, texts: [Text]) -> Wording {
  Wording { field, labels: texts.map(text => Label { field, place: :colon, text }) }
}

pub const layout = Layout {
  headings: [Heading { kind: :pickup, text: "Pickup" }, Heading { kind: :delivery, text: "Drop" }],
  wordings: [
    wording(:address, ["Site"]),
    wording(:window, ["Date", "Hours"]),
    wording(:pallets, ["Pallets"]),
    wording(:weight, ["Weight"]),
    wording(:weight, ["Gross (kg)"]),
  ],
}

pub const pickup = "Pickup\nSite: 12  Main St\nDate: 3/4\nHours: 8-12\nPallets: 4\nWeight: 900 lb\n"

pub fn read_text(text: Str) -> Reading { read_email(Email(text), layout, today) }

pub fn gap_after(written: Str, instead: Str, field: Field) -> Gap? {
  reading = read_text(pickup.replace(written, instead))
  if reading.route() is none { reading.drafts[0].gap(field) } else { none }
}
