import ./forms { layout, pickup, read_text, today, wording }
import ./layouts { Layout }
import ./reading { read_email }

test "a label may give the unit" {
  expect read_text(pickup.replace("Weight: 900 lb", "Gross (kg): 900")).drafts[0].grams
    == :known(900_000)
}

test "a layout's unit is only used if neither the text nor its label has one" {
  in_tonnes = Layout { ..layout, habits: layouts.Habits { bare_unit: :tonne } }
  weight = each("Weight: 2", "Gross (kg): 2000", "Weight: 2000 kg", "Gross (kg): 2 t")
  email = Email(pickup.replace("Weight: 900 lb", weight))
  expect read_email(email, in_tonnes, today).drafts[0].grams == :known(2_000_000)
}

fn grams_under(label: Str, value: Str) -> Value<Grams> {
  taught = Layout { ..layout, wordings: layout.wordings + [wording(:weight, [label])] }
  email = Email(pickup.replace("Weight: 900 lb", "{label}: {value}"))
  read_email(email, taught, today).drafts[0].grams
}

test "a label that offers kilograms or pounds doesn't make a number pounds" {
  expect grams_under("Gross (kg/lb)", "900") == :missing(:unreadable("900"))
}

test "a label gives a unit only if all its units agree" {
  units = [("lb", 907), ("lbs", 907), ("kg", 2000), ("kilos", 2000), ("t", 2_000_000)]
  ((first, grams), (second, other)) = (each(units), each(units))
  label = "Gross ({first}{each("/", " or ")}{second})"
  expect grams_under(label, "2")
    == if grams == other { :known(Grams(grams)) } else { :missing(:unreadable("2")) }
  expect grams_under(label, "2 kg") == :known(2000)
}
