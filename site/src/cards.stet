// Makes the card that goes out, whether on screen, on paper or by link, and words its note.
import locale
import unicode
import ./rules/family { Family }
import ./rules/guests { Guest }
import ./rules/invitation { Audience, Invitation, invitation_for }
import ./rules/occasion { Occasion }
import ./rules/person { PersonId }
import ./rules/plan { Plan }
import ./rules/sending { Status }
import ./rules/updates { Update, holds_what_is_gone, is_any_gone, updates_for }
import ./words

const opening = "This card replaces your last one."

const warning =
  "Not everything on your last card still applies. You’re invited only to what’s listed below."

// The guests, the schedule and the card's status are passed in, since they're slow to work out.
pub fn card_for(
  plan: Plan,
  guests: [Guest],
  schedule: [Occasion],
  audience: Audience,
  status: Status?,
) -> Invitation {
  claim (result.note is not none) == (status == :changed)
  claim if result.note is some(paragraphs) {
    paragraphs.first() == "This card replaces your last one."
  }

  // Nobody is left expecting to come to something that's gone from their card, and nobody else is
  // made to wonder what they've lost.
  claim if result.note is some(paragraphs) {
    ends_with_warning = paragraphs.last()
      == "Not everything on your last card still applies. You’re invited only to what’s listed below."
    ends_with_warning == holds_what_is_gone(plan.holdings, guests, schedule, audience)
  }

  claim Invitation { ..result, note: none }
    == invitation_for(plan.hosts(), guests, schedule, audience)

  var card = invitation_for(plan.hosts(), guests, schedule, audience)
  if status == :changed {
    updates = updates_for(plan.holdings, guests, schedule, audience)
    card.note = note(plan.family, updates, is_any_gone(plan.holdings, guests, schedule, audience))
  }

  card
}

fn note(family: Family, updates: [Update], needs_warning: Bool) -> List<Text> {
  var paragraphs: List<Text> = [opening]
  paragraphs += updates.map(it => paragraph(family, it)).filter(it => not it.is_empty())
  if needs_warning { paragraphs.push(warning) }

  paragraphs
}

// A new name comes first, since the other sentences use it.
fn paragraph(family: Family, update: Update) -> Text {
  claim result != warning

  name = unicode.trim(update.notice.name)
  event = with_article("the", name)
  var said = update.old_names.map(it => "{with_article("The", it)} is now called {name}")
  if not update.gained.is_empty() {
    said.push("{who_is(family, update.gained)} now invited to {event}")
  }

  if not update.lost.is_empty() {
    said.push("{who_is(family, update.lost)} no longer invited to {event}")
  }

  for (kind, detail) in new_details(update) {
    invariant every sentence in said { is_news(sentence) }

    is_named = not said.is_empty()
    said.push(match detail {
      some(news) if is_named => "It {news}"
      some(news) => "{with_article("The", name)} {news}"
      none if is_named => "Its {kind} is to be confirmed"
      none => "The {kind} of {event} is to be confirmed"
    })
  }

  sentences = said.map(it => with_full_stop(it))
  proof news_is_not_the_warning(sentences)
  sentences.join(" ")
}

// These words aren't in the warning, so no name or place can make a paragraph read as that.
spec fn is_news(sentence: Str) -> Bool {
  sentence.contains("now ") or sentence.contains(" no longer ") or sentence.contains(" confirmed")
}

proof fn news_is_not_the_warning(sentences: [Text]) {
  require sentences.is_empty() or is_news(sentences[0])
  claim sentences.join(" ") != warning

  prove not is_news(warning)

  if sentences.is_empty() { return }
  prove sentences.join(" ").starts_with(sentences[0])
  prove is_news(sentences.join(" "))
}

// Each is what kind of detail it is, and what to say of it, or none if it's been cleared.
fn new_details(update: Update) -> List<(Text, Text?)> {
  claim every (_, detail) in result {
    if detail is some(news) { news.contains("now ") }
  }

  (notice, place) = (update.notice, unicode.trim(update.notice.place))
  var details = List<(Text, Text?)>()
  if update.has_new_date {
    details.push(("date", notice.date.map(it => "is now on {locale.date(it, :full)}")))
  }

  if update.has_new_time {
    details.push(("time", notice.starts.map(it => "now starts at {locale.time(it)}")))
  }

  if update.has_new_place {
    details.push(("place", if place.is_empty() { none } else { "is now at {place}" }))
  }

  details
}

fn who_is(family: Family, people: [PersonId]) -> Text {
  names = words.listed(people.map(id => family.short_name(id)))
  "{names} {if people.size == 1 { "is" } else { "are" }}"
}

// Names such as "The Big Day" and "Priya’s mehndi" need none.
fn with_article(article: Str, name: Str) -> Text {
  lower = unicode.lower(name)
  needs_none = ["the ", "a ", "an ", "our "].any(it => lower.starts_with(it))
    or ["'s ", "’s "].any(it => lower.contains(it))
  if needs_none { name } else { "{article} {name}" }
}

// A name, a place or a time may bring its own, as "7:00 p.m." does.
fn with_full_stop(sentence: Str) -> Text {
  if [".", "!", "?"].any(it => sentence.ends_with(it)) { sentence } else { "{sentence}." }
}
