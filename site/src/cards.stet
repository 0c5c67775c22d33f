// Makes the card that goes out, whether on screen, on paper or by link, and puts its note together.
import ./rules/family { Family }
import ./rules/guests { Guest }
import ./rules/invitation { Audience, Invitation, invitation_for }
import ./rules/occasion { Occasion }
import ./rules/plan { Plan }
import ./rules/sending { Status }
import ./rules/updates { News, holds_what_is_gone, news_for }
import ./sentences { Sentence, Verb, sentences_about }

const opening = "This card replaces your last one."

const warning =
  "Not everything on your last card still applies. You’re invited only to what’s listed below."

// The guests, the schedule and the card's status are passed in, since they're slow to work out.
pub fn card_for(
  plan: Plan,
  guests: [Guest],
  schedule: [Occasion],
  audience: Audience,
  status: Status?,
) -> Invitation {
  claim (result.note is not none) == (status == :changed)
  claim if result.note is some(paragraphs) {
    paragraphs.first() == "This card replaces your last one."
  }

  // Nobody is left expecting to come to something that's gone from their card, and nobody else is
  // made to wonder what they've lost.
  claim if result.note is some(paragraphs) {
    ends_with_warning = paragraphs.last()
      == "Not everything on your last card still applies. You’re invited only to what’s listed below."
    ends_with_warning == holds_what_is_gone(plan.holdings, guests, schedule, audience)
  }

  claim Invitation { ..result, note: none }
    == invitation_for(plan.hosts(), guests, schedule, audience)

  var card = invitation_for(plan.hosts(), guests, schedule, audience)
  if status == :changed {
    card.note = note(plan.family, news_for(plan.holdings, guests, schedule, audience))
  }

  card
}

fn note(family: Family, news: News) -> List<Text> {
  var paragraphs: List<Text> = [opening]
  for update in news.updates {
    said = sentences_about(family, update)
    if not said.is_empty() { paragraphs.push(paragraph(said)) }
  }

  if news.is_any_gone { paragraphs.push(warning) }

  paragraphs
}

fn paragraph(said: [Sentence]) -> Text {
  // No name or place can make news read as the warning, which has none of the verbs.
  claim result != warning

  prove every verb: Verb { not warning.contains(verb.words) }

  texts = said.map(it => it.text())
  prove said.is_empty() or texts[0].contains(said[0].verb.words)
  texts.join(" ")
}
