import ./forms { try_edit_occasion }

test "names that differ only in case or spaces are shared, and each is listed once" {
  var plan = Plan("Ada", "Bo")
  for name in [" High tea", "Dance", "HIGH \u{a0}TEA ", "Hightea", "high tea", "ceremony"] {
    plan.add_occasion(Notice { name }, none, [])
  }

  expect shared_names(plan) == ["Ceremony", "High tea"]
}

test "an event that shares its name can keep it or take a free one, but not be given it anew" {
  var plan = Plan("Ada", "Bo")
  for name in ["Tea", "Tea"] { plan.add_occasion(Notice { name }, none, []) }
  (name, is_saved) = each(("Tea", true), ("Tea party", true), ("TEA", false), ("ceremony ", false))
  (opened, entered) = (copy plan.occasions[2], Notice { name, place: "The Barn" })
  try_edit_occasion(edit plan, opened, entered, none)
  expect plan.occasions[2].notice == if is_saved { entered } else { opened.notice }
}
