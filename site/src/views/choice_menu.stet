// Shows why a guest is or isn't invited to an occasion, and lets the couple overrule that by name.
import icons { Icon }
import widgets/menus
import ../rules/guests { Guest }
import ../rules/occasion { Choice, Occasion }
import ../rules/verdict { decide }
import ../tree/badges { standing_of }
import ../wedding
import ../words

pub view ChoiceMenu(guest: Guest, occasion: Occasion) {
  live decision = decide(wedding.guests, occasion, guest)
  live reason = words.reason(wedding.family, @decision)
  live choice = occasion.choices.get(guest.person.id)
  live partner_name = wedding.guests.first_where(it => guest.is_partner_of(it))?.person.short_name()
  live is_invited_alone =
    @choice == :invite or (@choice == :invite_with_partner and @partner_name is none)

  fn choose(chosen: Choice?) { wedding.choose(occasion.id, guest.person.id, chosen) }

  <menus.Menu
    class="ghost choice"
    data-status={standing_of(@decision)}
    aria-label="{guest.person.name}, {occasion.notice.name}: {@reason}"
  >
    view label() {
      <span class="mark">
        if @decision.is_invited() { <Icon name={icons.check}/> }
        if @decision == :excluded { <Icon name={icons.x}/> }
      </span>
      <span class="reason">{@reason}</span>
      <Icon name={icons.chevron_down}/>
    }
    <menus.RadioItem checked={@choice is none} on.click={choose(none)}>
      "Follow the rules"
    </menus.RadioItem>
    <menus.RadioItem checked={@is_invited_alone} on.click={choose(:invite)}>
      "Invite by name"
    </menus.RadioItem>
    if @partner_name is some(name) {
      <menus.RadioItem
        checked={@choice == :invite_with_partner}
        on.click={choose(:invite_with_partner)}
      >
        "Invite by name, with {name}"
      </menus.RadioItem>
    }
    <menus.RadioItem checked={@choice == :exclude} on.click={choose(:exclude)}>
      "Exclude by name"
    </menus.RadioItem>
  </menus.Menu>
}
