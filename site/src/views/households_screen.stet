// Each household's or guest's invitation, just as they'll see it.
import browser
import icons { Icon }
import router
import text_search
import widgets/toasts
import ../cards { card_for }
import ../rules/guest_link
import ../rules/invitation { Audience, Recipient, recipients }
import ../rules/occasion_names { shared_names }
import ../rules/sending { Status, differences_for, mark_as_not_sent, mark_as_sent, status_of }
import ../spreadsheet { link_sheet }
import ../wedding
import ../words
import ./card { Card }

// The status is none if the recipient has no card.
data Listing { recipient: Recipient, status: Status? }

pub view HouseholdsScreen() {
  var search = ""
  var is_by_household = true
  var wanted: Status? = none
  live listings = recipients(wedding.guests, @is_by_household).map(it => Listing {
    recipient: it,
    status: status_of(wedding.plan, wedding.guests, it.audience),
  })

  live named = @listings.filter(
    it => it.recipient.names.any(name => text_search.contains(name, @search.trim()))
  )
  live found = @named.filter(it => @wanted is none or it.status == @wanted)
  live cards = @found.filter(it => it.status is not none)

  fn mark_all() {
    audiences = @cards.map(it => it.recipient.audience)
    wedding.change(it => mark_as_sent(edit it, audiences))
    toasts.show("Marked {audiences.size.with_noun("card", "cards")} as sent.")
  }

  fn download_links() {
    sheet = link_sheet(wedding.plan, @cards.map(it => it.recipient.audience), page_address())
    Files.download(File([sheet], "links.csv"))
  }

  <header class="row">
    <hgroup>
      <h2>"What each {if @is_by_household { "household" } else { "guest" }} sees"</h2>
      <p>"A link holds that one card and nothing else. If the card changes, send a new link."</p>
      <p>"Copy or print a changed card first, since marking it as sent takes its note off."</p>
      <p>"If an event is gone from a card, its note says that only what’s listed still applies."</p>
      <p>"Anyone who’s left with no card gets no note, so tell them yourself."</p>
      <p>"Print on one side of the paper, or each card will have someone else’s on its back."</p>
    </hgroup>
    <div class="segmented end" role="group" aria-label="Cards">
      <button aria-pressed={@is_by_household} on.click={@is_by_household = true}>
        "By household"
      </button>
      <button aria-pressed={not @is_by_household} on.click={@is_by_household = false}>
        "By guest"
      </button>
    </div>
    <input type="search" aria-label="Find a guest" placeholder="Find a guest" value={edit @search}/>
  </header>
  for name in shared_names(wedding.plan) {
    <p class="alert warning">
      "More than one event is called “{name}”, so a card’s note can mislead. Rename one under Rules."
    </p>
  }
  <div class="row toolbar">
    <StatusFilter statuses={@listings.filter_map(it => it.status)} wanted={edit @wanted}/>
    <div class="row end">
      <button disabled={@cards.all(it => it.status == :sent)} on.click={mark_all()}>
        <Icon name={icons.mail_check}/>"Mark all as sent"
      </button>
      <button disabled={@cards.is_empty()} on.click={download_links()}>
        <Icon name={icons.download}/>"Download links"
      </button>
      <button on.click={Window.print()}><Icon name={icons.printer}/>"Print"</button>
    </div>
  </div>
  if @found.is_empty() {
    <p class="empty">
      if wedding.guests.is_empty() {
        "Add some guests, and their cards will be here."
      } else if @named.is_empty() {
        "No guest has that name."
      } else if @search.is_blank() {
        "No card has that status."
      } else {
        "No card has both that name and that status."
      }
    </p>
  }
  <div class="cards">
    for listing in @found key listing.recipient.audience {
      (audience, names) = (listing.recipient.audience, words.listed(listing.recipient.names))
      <section class="household" class.no-card={listing.status is none} aria-label={names}>
        if listing.status is some(status) {
          <Envelope audience={audience} names={names} status={status}/>
        } else {
          <p class="muted">"There’s no card for {names}, since they’re invited to nothing."</p>
        }
      </section>
    }
  </div>
}

view StatusFilter(statuses: [Status], edit wanted: Status?) {
  <div class="segmented" role="group" aria-label="Status">
    <button aria-pressed={@wanted is none} on.click={@wanted = none}>
      "All ({statuses.size})"
    </button>
    for status in Status.all {
      <button aria-pressed={@wanted == status} on.click={@wanted = status}>
        "{status.label} ({statuses.count(it => it == status)})"
      </button>
    }
  </div>
}

view Envelope(audience: Audience, names: Str, status: Status) {
  live shown = card_for(wedding.plan, wedding.guests, wedding.occasions, audience, status)
  live fragment = guest_link.to_fragment(@shown)

  <Card shown={@shown}/>
  <footer class="row">
    <button class="ghost small" aria-label="Copy link for {names}" on.click={copy_link(@fragment)}>
      <Icon name={icons.link}/>"Copy link"
    </button>
    <a
      class="button ghost small"
      href="#{@fragment}"
      target="_blank"
      aria-label="Preview for {names}"
    >
      <Icon name={icons.eye}/>"Preview"
    </a>
    <Marking audience={audience} names={names} status={status}/>
  </footer>
}

view Marking(audience: Audience, names: Str, status: Status) {
  <div class="row marking">
    <span class="status" class.success={status == :sent} class.warning={status == :changed}>
      {status.label}
    </span>
    <button
      class="small"
      aria-label="Mark as sent for {names}"
      disabled={status == :sent}
      on.click={wedding.change(it => mark_as_sent(edit it, [audience]))}
    >
      "Mark as sent"
    </button>
    <button
      class="ghost small"
      aria-label="Mark as not sent for {names}"
      disabled={status == :not_sent}
      on.click={wedding.change(it => mark_as_not_sent(edit it, audience))}
    >
      "Mark as not sent"
    </button>
  </div>
  if status == :changed { <Changes audience={audience}/> }
}

view Changes(audience: Audience) {
  live lines = words.changes(wedding.plan, differences_for(wedding.plan, wedding.guests, audience))

  <ul class="changes" aria-label="What has changed">
    for at, line in @lines key at { <li>{line}</li> }
  </ul>
}

fn page_address() -> Text { "{window.origin}{router.url.cut('#').0}" }

action copy_link(fragment: Text) {
  queue if running

  if await Clipboard.write("{page_address()}#{fragment}") {
    toasts.show("Link copied.", kind: :success)
  } else {
    toasts.show(
      "This browser wouldn’t copy the link. Open Preview, and copy its address.",
      kind: :error,
    )
  }
}
