// What a first visit finds: a made-up morning's emails, with one of each thing that can go wrong.
import time { Date }
import ../rules/desk { Desk, Request }
import ../rules/emails
import ../rules/layouts { Habits, Heading, Label, Layout, Place, Wording }
import ../rules/loads { Trailer }
import ../rules/stops { Field }

pub const valley_run: Str = embed "valley_run.txt"
pub const valley_reply: Str = embed "valley_reply.txt"
pub const valley_renamed: Str = embed "valley_renamed.txt"
pub const nordlac: Str = embed "nordlac.txt"
pub const prairie: Str = embed "prairie.txt"
pub const harbor_first: Str = embed "harbor_first.txt"
pub const harbor_second: Str = embed "harbor_second.txt"

pub const received = Date { year: 2027, month: 1, day: 8 }

pub fn first_desk() -> Desk {
  var requests = List<Request>()
  for text in [
    harbor_second,
    prairie,
    nordlac,
    valley_renamed,
    valley_reply,
    harbor_first,
    valley_run,
  ] {
    id = 1001 + requests.size
    requests.push(Request { id, text: emails.tidy(text), received, trailer_id: 1, is_sample: true })
  }

  Desk { next_load: 1001 + requests.size, next_id: 7, requests, layouts: taught, trailers }
}

const trailers: List<Trailer> = [
  Trailer { id: 1, name: "53′ van", max_pallets: 26, max_pounds: 45_000 },
  Trailer { id: 2, name: "48′ flatbed", max_pallets: 24, max_pounds: 48_000 },
  Trailer { id: 3, name: "26′ box truck", max_pallets: 12, max_pounds: 10_000 },
]

fn wording(field: Field, place: Place, text: Str) -> Wording {
  Wording { field, labels: [Label { field, place, text }] }
}

fn headings(pickup: Str, delivery: Str) -> List<Heading> {
  [Heading { kind: :pickup, text: pickup }, Heading { kind: :delivery, text: delivery }]
}

const taught: List<Layout> = [
  Layout {
    id: 4,
    name: "Valley Crest",
    company: "valleycrest.example",
    headings: headings("Pickup", "Delivery"),
    wordings: [
      wording(:address, :colon, "Address"),
      wording(:window, :colon, "Ready"),
      wording(:window, :colon, "Due"),
      wording(:pallets, :colon, "Pallets"),
      wording(:weight, :colon, "Weight"),
    ],
  },
  Layout {
    id: 5,
    name: "Nordlac Paper",
    company: "nordlac.example",
    headings: headings("PU", "DEL"),
    wordings: [
      wording(:address, :column, "Site"),
      wording(:window, :column, "Slot"),
      wording(:pallets, :column, "Skids"),
      wording(:weight, :column, "Gross (kg)"),
    ],
    habits: Habits { is_day_first: true, has_decimal_comma: true },
  },
  Layout {
    id: 6,
    name: "Prairie Feed",
    company: "prairiefeed.example",
    headings: headings("Pick up", "Drop"),
    wordings: [
      wording(:address, :inline, "at"),
      wording(:window, :inline, "on"),
      wording(:pallets, :trailing, "pallets"),
      wording(:weight, :trailing, "lbs"),
    ],
  },
]
