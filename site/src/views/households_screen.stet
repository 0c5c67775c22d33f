// Each household's invitation, just as they'll see it.
import browser
import icons { Icon }
import router
import text_search
import widgets/toasts
import ../rules/guest_link
import ../rules/guests { Household, households_of }
import ../rules/invitation { invitation_for }
import ../wedding
import ../words
import ./card { Card }

pub view HouseholdsScreen() {
  var search = ""
  live found = households_of(wedding.guests)
    .filter(it => it.names.any(name => text_search.contains(name, @search.trim())))

  <header class="row">
    <hgroup>
      <h2>"What each household sees"</h2>
      <p>"A link holds that one card and nothing else. If the card changes, send a new link."</p>
    </hgroup>
    <input
      class="end"
      type="search"
      aria-label="Find a guest"
      placeholder="Find a guest"
      value={edit @search}
    />
    <button on.click={Window.print()}><Icon name={icons.printer}/>"Print"</button>
  </header>
  if @found.is_empty() {
    <p class="empty">
      if wedding.guests.is_empty() {
        "Add some guests, and their cards will be here."
      } else {
        "No guest has that name."
      }
    </p>
  }
  <div class="cards">
    for household in @found { <Envelope household={household}/> }
  </div>
}

view Envelope(household: Household) {
  live shown = invitation_for(wedding.plan.hosts(), wedding.guests, wedding.occasions, household.id)
  live fragment = guest_link.to_fragment(@shown)
  live names = words.listed(household.names)

  <section class="household" class.unsent={@shown.entries.is_empty()} aria-label={@names}>
    if @shown.entries.is_empty() {
      <p class="muted">"There’s no card for {@names}, since they’re invited to nothing."</p>
    } else {
      <Card shown={@shown}/>
      <footer class="row">
        <button
          class="ghost small"
          aria-label="Copy link for {@names}"
          on.click={copy_link(@fragment)}
        >
          <Icon name={icons.link}/>"Copy link"
        </button>
        <a
          class="button ghost small"
          href="#{@fragment}"
          target="_blank"
          aria-label="Preview for {@names}"
        >
          <Icon name={icons.eye}/>"Preview"
        </a>
      </footer>
    }
  </section>
}

action copy_link(fragment: Text) {
  queue if running

  if await Clipboard.write("{window.origin}{router.url.cut('#').0}#{fragment}") {
    toasts.show("Link copied.", kind: :success)
  } else {
    toasts.show(
      "This browser wouldn’t copy the link. Open Preview, and copy its address.",
      kind: :error,
    )
  }
}
