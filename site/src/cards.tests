import messages
import time
import ./rules/clause { Clause }
import ./rules/family { Details }
import ./rules/forms { try_edit_person }
import ./rules/guests { guests_of }
import ./rules/occasion { Notice }
import ./rules/person { PersonId }
import ./rules/sending { mark_as_sent, status_of }

with Intl = messages.English {}

const cy = PersonId(2)
const di = PersonId(3)
const tea = 2

const only_below =
  "Not everything on your last card still applies. You’re invited only to what’s listed below."

// Cy and Diana live together, and have been sent a card for the Ceremony and for Tea.
fn sent_wedding() -> Plan {
  var plan = Plan("Ada", "Bo")
  plan.add_person(Details { name: "Cy Fox" })
  plan.add_person(Details { name: "Diana Fox", known_as: "Lady Di", lives_with: cy })
  (date, starts) = (time.Date.of(2027, 6, 1), time.TimeOfDay.of(16, 0, 0))
  plan.add_occasion(Notice { name: "Tea", date, starts, place: "The Lawn" }, none, [
    Clause { circle: :everyone },
  ])
  mark_as_sent(edit plan, [home(plan)])
  plan
}

fn home(plan: Plan) -> Audience {
  :household(plan.family.find(cy)?.household else panic("he's in the family"))
}

// All that follows the note's first sentence.
fn news(plan: Plan, audience: Audience) -> Text {
  guests = guests_of(plan.family)
  card = card_for(plan, guests, plan.schedule(), audience, status_of(plan, guests, audience))
  paragraphs = card.note else panic("the card has no note")
  expect paragraphs[0] == "This card replaces your last one."
  paragraphs[1..].join(" | ")
}

test "a detail that's new is given, and one that's cleared is to be confirmed" {
  var plan = sent_wedding()
  sent = copy plan.occasions[1].notice
  (notice, expected) = each(
    (
      Notice { ..sent, date: time.Date.of(2027, 6, 2) },
      "The Tea is now on Wednesday, June 2, 2027.",
    ),
    (Notice { ..sent, starts: time.TimeOfDay.of(17, 30, 0) }, "The Tea now starts at 5:30 PM."),
    (Notice { ..sent, place: " 5 High St. " }, "The Tea is now at 5 High St."),
    (Notice { ..sent, date: none }, "The date of the Tea is to be confirmed."),
    (Notice { ..sent, starts: none }, "The time of the Tea is to be confirmed."),
    (Notice { ..sent, place: " " }, "The place of the Tea is to be confirmed."),
    (Notice { ..sent, name: "Tea ", place: " The Lawn" }, ""),
    (
      Notice { name: "Cake!", place: "The Barn" },
      "The Tea is now called Cake! Its date is to be confirmed. Its time is to be confirmed. It is now at The Barn.",
    ),
  )
  plan.occasions[1].notice = notice
  expect news(plan, home(plan)) == expected
}

test "people with the same change share a sentence, and each event has a paragraph" {
  var plan = sent_wedding()
  for name in ["Ed Fox", "Ed Lee"] { plan.add_person(Details { name, lives_with: cy }) }
  for id in [cy, di] { plan.change_occasion(tea, it => it.choose(id, :exclude)) }
  expect news(plan, home(plan))
    == "Ed and Ed are now invited to the Tea. Cy and Lady Di are no longer invited to the Tea."
      + " | Ed and Ed are now invited to the Ceremony."
}

test "housemates who hold different cards are each told what they need, once" {
  var plan = sent_wedding()
  plan.occasions[1].notice.name = "Supper"
  plan.occasions[1].notice.place = "The Barn"
  mark_as_sent(edit plan, [:individual(di)])
  plan.occasions[1].notice.name = "Party"
  expect news(plan, home(plan))
    == "The Tea is now called Party. The Supper is now called Party. It is now at The Barn."
  expect news(plan, :individual(di)) == "The Supper is now called Party."

  // Cy still needs to know which event he has lost, but not where it is.
  plan.change_occasion(tea, it => it.choose(cy, :exclude))
  mark_as_sent(edit plan, [:individual(di)])
  expect news(plan, home(plan))
    == "The Tea is now called Party. Cy is no longer invited to the Party."
}

test "a note never mentions an event that none of the card's people may attend" {
  var plan = sent_wedding()
  plan.occasions[1].notice = Notice { name: "Party", place: "The Barn" }
  if each(false, true) { plan.occasions[1].clauses.clear() } else { _ = plan.occasions.remove(1) }
  expect news(plan, each(home(plan), :individual(di))) == only_below
}

test "the warning is the same for several events as for one, and comes after the news" {
  var plan = sent_wedding()
  plan.add_occasion(Notice { name: "Dance" }, none, [Clause { circle: :everyone }])
  plan.occasions[0].clauses.clear()
  _ = plan.occasions.remove(1)
  expect news(plan, home(plan)) == "Cy and Lady Di are now invited to the Dance. | {only_below}"
}

test "an event that's gone needs no warning if only someone on the tree holds it" {
  var plan = sent_wedding()
  _ = plan.occasions.remove(1)
  mark_as_sent(edit plan, [:individual(cy)])
  expect news(plan, home(plan)) == only_below
  opened = plan.family.details(di) else panic("she's in the family")
  try_edit_person(edit plan, di, opened, Details { ..opened, is_tree_only: true })
  expect news(plan, home(plan)) == ""
}

test "what's held by someone who's only on the tree isn't spoken of" {
  var plan = sent_wedding()
  plan.occasions[1].notice = Notice { name: "Party" }
  mark_as_sent(edit plan, [:individual(cy)])
  opened = plan.family.details(di) else panic("she's in the family")
  try_edit_person(edit plan, di, opened, Details { ..opened, is_tree_only: true })
  expect news(plan, home(plan)) == ""
}
