// Each household's or guest's invitation, just as they'll see it.
import browser
import icons { Icon }
import router
import text_search
import widgets/toasts
import ../rules/guest_link
import ../rules/invitation { Audience, Recipient, invitation_for, recipients }
import ../rules/sending { Status, differences_for, mark_as_not_sent, mark_as_sent, status_of }
import ../wedding
import ../words
import ./card { Card }

pub view HouseholdsScreen() {
  var search = ""
  var is_by_household = true
  live found = recipients(wedding.guests, @is_by_household)
    .filter(it => it.names.any(name => text_search.contains(name, @search.trim())))

  <header class="row">
    <hgroup>
      <h2>"What each {if @is_by_household { "household" } else { "guest" }} sees"</h2>
      <p>"A link holds that one card and nothing else. If the card changes, send a new link."</p>
      <p>"Print on one side of the paper, or each card will have someone else’s on its back."</p>
    </hgroup>
    <div class="segmented end" role="group" aria-label="Cards">
      <button aria-pressed={@is_by_household} on.click={@is_by_household = true}>
        "By household"
      </button>
      <button aria-pressed={not @is_by_household} on.click={@is_by_household = false}>
        "By guest"
      </button>
    </div>
    <input type="search" aria-label="Find a guest" placeholder="Find a guest" value={edit @search}/>
    <button on.click={Window.print()}><Icon name={icons.printer}/>"Print"</button>
  </header>
  if @found.is_empty() {
    <p class="empty">
      if wedding.guests.is_empty() {
        "Add some guests, and their cards will be here."
      } else {
        "No guest has that name."
      }
    </p>
  }
  <div class="cards">
    for recipient in @found key recipient.audience { <Envelope recipient={recipient}/> }
  </div>
}

view Envelope(recipient: Recipient) {
  live shown =
    invitation_for(wedding.plan.hosts(), wedding.guests, wedding.occasions, recipient.audience)
  live fragment = guest_link.to_fragment(@shown)
  live names = words.listed(recipient.names)
  live status = status_of(wedding.plan, wedding.guests, recipient.audience)

  <section class="household" class.unsent={@shown.entries.is_empty()} aria-label={@names}>
    if @shown.entries.is_empty() {
      <p class="muted">"There’s no card for {@names}, since they’re invited to nothing."</p>
    } else {
      <Card shown={@shown}/>
      <footer class="row">
        if @status is some(known) { <Marking recipient={recipient} status={known}/> }
        <button
          class="ghost small"
          aria-label="Copy link for {@names}"
          on.click={copy_link(@fragment)}
        >
          <Icon name={icons.link}/>"Copy link"
        </button>
        <a
          class="button ghost small"
          href="#{@fragment}"
          target="_blank"
          aria-label="Preview for {@names}"
        >
          <Icon name={icons.eye}/>"Preview"
        </a>
      </footer>
    }
  </section>
}

view Marking(recipient: Recipient, status: Status) {
  (audience, names) = (recipient.audience, words.listed(recipient.names))

  <div class="row marking">
    <span class="badge" class.success={status == :sent} class.warning={status == :changed}>
      {status.label}
    </span>
    <button
      class="small"
      aria-label="Mark as sent for {names}"
      disabled={status == :sent}
      on.click={wedding.change(it => mark_as_sent(edit it, [audience]))}
    >
      "Mark as sent"
    </button>
    <button
      class="ghost small"
      aria-label="Mark as not sent for {names}"
      disabled={status == :not_sent}
      on.click={wedding.change(it => mark_as_not_sent(edit it, audience))}
    >
      "Mark as not sent"
    </button>
  </div>
  if status == :changed { <Changes audience={audience}/> }
}

view Changes(audience: Audience) {
  live lines = words.changes(wedding.plan, differences_for(wedding.plan, wedding.guests, audience))

  <ul class="changes" aria-label="What has changed">
    for at, line in @lines key at { <li>{line}</li> }
  </ul>
}

action copy_link(fragment: Text) {
  queue if running

  if await Clipboard.write("{window.origin}{router.url.cut('#').0}#{fragment}") {
    toasts.show("Link copied.", kind: :success)
  } else {
    toasts.show(
      "This browser wouldn’t copy the link. Open Preview, and copy its address.",
      kind: :error,
    )
  }
}
