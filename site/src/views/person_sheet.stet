// A drawer about one person.
import icons { Icon }
import widgets/dialog
import widgets/toasts
import ../rules/family { is_host }
import ../rules/guests { Guest }
import ../rules/newcomer { Role, new_relative_of }
import ../rules/person { Person, PersonId }
import ../wedding
import ../words
import ./choice_menu { ChoiceMenu }
import ./person_form { open_details_form, open_newcomer_form }

var open_id: PersonId? = none

pub fn show_person(id: PersonId) { @open_id = id }

pub view PersonSheet() {
  id = @open_id else return
  shown = wedding.family.find(id) else return
  guest: read Guest? = wedding.guests.first_where(it => it.person.id == id)

  <dialog.Sheet side={:right} aria-label={shown.name} on.close={@open_id = none}>
    <div class="stack">
      <header>
        <hgroup><h2>{shown.name}</h2><p class="about">{about(shown, guest)}</p></hgroup>
        <button class="ghost icon" aria-label="Close" on.click={@open_id = none}>
          <Icon name={icons.x}/>
        </button>
      </header>
      if guest is some(found) { <Invitations guest={found}/> }
      <AddRelative shown={shown}/>
      <Actions shown={shown}/>
    </div>
  </dialog.Sheet>
}

fn about(shown: Person, guest: read Guest?) -> Text {
  if is_host(shown.id) { return "Getting married" }
  found = guest else return "Only on the tree, and never invited or counted"
  connection = words.connection(wedding.family, found)
  if shown.age is some(age) { "{connection}, aged {age}" } else { connection }
}

view Invitations(guest: Guest) {
  <ul class="list">
    for occasion in wedding.occasions {
      <li><div>{occasion.notice.name}</div><ChoiceMenu guest={guest} occasion={occasion}/></li>
    }
  </ul>
}

view AddRelative(shown: Person) {
  <section>
    <h3>"Grow the tree"</h3>
    <div class="row">
      for role in Role.all {
        newcomer = new_relative_of(wedding.family, shown, role) else continue
        <button on.click={open_newcomer_form(newcomer)}>
          <Icon name={icons.plus}/>"Add a {role.name}"
        </button>
      }
    </div>
    if wedding.family.parents_of(shown.id).is_empty() {
      <small class="muted">"To add a brother or sister, add a parent first."</small>
    }
  </section>
}

view Actions(shown: Person) {
  fn remove(id: PersonId) {
    toasts.show("Removed {shown.name}. Undo brings them back.")
    wedding.change(it => it.remove_person(id))
    @open_id = none
  }

  <div class="row actions">
    <button on.click={open_details_form(shown.id)}>
      <Icon name={icons.pencil}/>"Edit details"
    </button>
    if not is_host(shown.id) {
      <button class="ghost danger end" on.click={remove(shown.id)}>
        "Remove {shown.short_name()}"
      </button>
    }
  </div>
}
