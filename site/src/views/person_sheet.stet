// A drawer about one person.
import icons { Icon }
import widgets/dialog
import ../rules/family { is_host }
import ../rules/guests { Guest }
import ../rules/person { Person, PersonId }
import ../wedding
import ../words
import ./choice_menu { ChoiceMenu }

var open_id: PersonId? = none

pub fn show_person(id: PersonId) { @open_id = id }

pub view PersonSheet() {
  id = @open_id else return
  shown = wedding.family.find(id) else return
  guest: read Guest? = wedding.guests.first_where(it => it.person.id == id)

  <dialog.Sheet side={:right} aria-label={shown.name} on.close={@open_id = none}>
    <div class="stack">
      <header>
        <hgroup><h2>{shown.name}</h2><p class="about">{about(shown, guest)}</p></hgroup>
        <button class="ghost icon" aria-label="Close" on.click={@open_id = none}>
          <Icon name={icons.x}/>
        </button>
      </header>
      if guest is some(found) { <Invitations guest={found}/> }
    </div>
  </dialog.Sheet>
}

fn about(shown: Person, guest: read Guest?) -> Text {
  if is_host(shown.id) { return "Getting married" }
  found = guest else return "Only on the tree, and never invited or counted"
  connection = words.connection(wedding.family, found)
  if shown.age is some(age) { "{connection}, aged {age}" } else { connection }
}

view Invitations(guest: Guest) {
  <ul class="list">
    for occasion in wedding.occasions {
      <li><div>{occasion.notice.name}</div><ChoiceMenu guest={guest} occasion={occasion}/></li>
    }
  </ul>
}
