// Draws an invitation. This file has no way to the rest of the wedding, so it can't give any away.
import locale
import ../rules/guest_link
import ../rules/invitation { Invitation }
import ../rules/occasion { Notice }
import ../words

// What a guest sees when they follow their link.
pub view GuestPage(fragment: Str) {
  <main>
    if guest_link.from_fragment(fragment) is some(shown) {
      <title>"{shown.hosts} are getting married"</title>
      <Card shown={shown}/>
    } else {
      <p class="alert" role="alert">
        "This link is incomplete. Please ask the couple to send it again."
      </p>
    }
  </main>
}

pub view Card(shown: Invitation) {
  <article class="invitation">
    <p class="addressees">{words.listed(shown.addressees)}</p>
    <h2>{shown.hosts}</h2>
    <p class="request">"would love you to join them"</p>
    <Sprig/>
    if shown.note is some(paragraphs) {
      <div class="note" role="note">
        for at, paragraph in paragraphs key at { <p>{paragraph}</p> }
      </div>
    }
    for at, entry in shown.entries key at {
      <div class="entry">
        <h3>{entry.notice.name}</h3>
        for line_number, line in [when(entry.notice), entry.notice.place] key line_number {
          if not line.is_empty() { <p>{line}</p> }
        }
        if entry.names != shown.addressees { <p class="only">"For {words.listed(entry.names)}"</p> }
      </div>
    }
  </article>
}

view Sprig() {
  <svg viewBox="-60 -10 120 20" aria-hidden="true">
    <circle r="2.5"/>
    for direction in [-1, 1] {
      <g transform="scale({direction},1)">
        <path d="M7 -0.4H48Q53 -3 59 0Q53 3 48 0.4H7Z"/>
        for x in [12, 24, 36] {
          <path d="M{x} 0q2 -7 10 -7q-2 6 -10 7q8 1 10 7q-8 0 -10 -7"/>
        }
      </g>
    }
  </svg>
}

fn when(notice: Notice) -> Text {
  var parts = List<Text>()
  if notice.date is some(day) { parts.push(locale.date(day, :full)) }
  if notice.starts is some(starts) { parts.push(locale.time(starts)) }

  parts.join(" · ")
}
