// The form for adding a person, or changing one.
import email { Email }
import locale
import unicode
import widgets/dialog
import widgets/toasts
import ../rules/family { Details, is_host }
import ../rules/newcomer { Links, likely_housemate }
import ../rules/person { Age, Person, PersonId }
import ../wedding
import ../words
import ./groups_field { GroupsField }
import ./known_as_field { KnownAsField }
import ./picker { Option, Picker }

// A newcomer's relative is as they were when the form opened.
pub type Subject = newcomer | new_relative_of(Person) | new_parent_of(Person) | existing(PersonId)

var request: (Subject, Details)? = none

pub fn open_person_form(subject: Subject, initial: Details) { @request = (subject, initial) }

pub view PersonDialog() {
  (subject, initial) = @request else return
  title = match subject {
    :newcomer | :new_relative_of(_) => "Add someone"
    :new_parent_of(child) => "Add {child.short_name()}’s parent"
    :existing(_) => "Edit {initial.name}"
  }

  <dialog.AlertDialog aria-label={title} on.close={@request = none}>
    <h2>{title}</h2>
    <Form subject={subject} initial={initial}/>
  </dialog.AlertDialog>
}

fn is_outdated(subject: Subject, initial: Details, links: Links) -> Bool {
  match subject {
    :existing(id) => not wedding.family.still_has(id, initial.name)
    else => links.are_outdated(wedding.family)
  }
}

// A new parent's own parents will be the child's ancestors too.
fn can_be_parent_of(subject: Subject, parent: PersonId) -> Bool {
  match subject {
    :newcomer | :new_relative_of(_) => true
    :new_parent_of(child) => wedding.family.can_be_parent(parent, child.id)
    :existing(id) => wedding.family.can_be_parent(parent, id)
  }
}

fn save(subject: Subject, initial: Details, details: Details, links: Links) {
  is_saved = wedding.change(it => match subject {
    :existing(id) => it.update_person(id, initial, links.put_in(details))
    else => it.add_newcomer(details, links)
  })

  if subject is not :existing(_) {
    // This tab may only now have heard of another's change.
    if not is_saved { return }
    toasts.show("Added {details.name}.")
  }

  @request = none
}

fn person_with(id: PersonId?) -> Person? { wedding.family.find(try id) }

view Form(subject: Subject, initial: Details) {
  var draft = copy initial
  var age: Age? = initial.age
  var first_parent = person_with(initial.parents.get(0))
  var second_parent = person_with(initial.parents.get(1))
  var partner = person_with(initial.partner)
  var housemate = person_with(initial.lives_with)
  var is_home_settled = subject is :existing(_) or initial.lives_with is not none
  live id: PersonId? = if subject is :existing(known) { known } else { none }
  live is_guest = not (@id is some(known) and is_host(known))
  live others = by_name(wedding.family.people.filter(it => it.id != @id))
  live possible_parents = @others.filter(it => can_be_parent_of(subject, it.id))
  live parents = [@first_parent, @second_parent].filter_map(it => it)
  live links = Links {
    opened_from: if subject is :new_relative_of(relative) { relative } else { none },
    child: if subject is :new_parent_of(child) { child } else { none },
    parents: @parents,
    partner: @partner,
    housemate: if @is_home_settled { @housemate } else { likely_housemate(@age, @parents) },
  }

  live is_refused = is_outdated(subject, initial, @links)

  fn choose_home(chosen: Person?) {
    @housemate = chosen
    @is_home_settled = true
  }

  <form on.submit={save(subject, initial, Details { ..@draft, age: @age }, @links)}>
    <div class="fields">
      <label>"Name" <input autofocus autocomplete="off" value={edit @draft.name}/></label>
      <KnownAsField full_name={@draft.name} known_as={edit @draft.known_as}/>
      <label class="whole-row">
        "Age on the day"
        <input inputmode="numeric" placeholder="Blank for an adult" value={edit @age}/>
      </label>
      <PersonPicker
        label="Parent"
        people={@possible_parents}
        chosen={@first_parent}
        is_adding={@id is none}
        on.choose={@first_parent = value}
      />
      <PersonPicker
        label="Other parent"
        people={@possible_parents}
        chosen={@second_parent}
        is_adding={@id is none}
        on.choose={@second_parent = value}
      />
      if @is_guest {
        <PersonPicker
          label="Comes as a pair with"
          people={@others.filter(it => not is_host(it.id))}
          chosen={@partner}
          is_adding={@id is none}
          on.choose={@partner = value}
        />
        <PersonPicker
          label="Lives with"
          people={@others}
          chosen={@links.housemate}
          is_adding={@id is none}
          on.choose={choose_home(value)}
        />
        <EmailField address={edit @draft.email}/>
      }
    </div>
    if not @is_refused
        and @partner is some(partner)
        and wedding.family.partner_of(partner.id) is some(jilted)
        and jilted != @id {
      <p class="alert warning">
        "{wedding.family.short_name(jilted)} will no longer be in a pair."
      </p>
    }
    if @is_guest {
      <GroupsField chosen={edit @draft.groups}/>
      <label>
        <input type="checkbox" checked={edit @draft.is_tree_only}/>
        "Only on the tree, such as a relative who has died"
      </label>
    }
    if @is_refused {
      <p class="alert danger" role="alert">
        "Another tab has changed who this is about, so it can’t be saved."
      </p>
    }
    <footer>
      <button type="button" on.click={@request = none}>"Cancel"</button>
      <button class="primary" disabled={unicode.trim(@draft.name).is_empty() or @is_refused}>
        "Save"
      </button>
    </footer>
  </form>
}

// It only warns, since some real addresses, such as those with accents, aren't an Email.
view EmailField(edit address: Text) {
  live typed = Text(unicode.trim(@address))

  <label class="whole-row">
    "Email"
    <input
      aria-label="Email"
      inputmode="email"
      autocomplete="off"
      autocapitalize="none"
      placeholder="Optional, and never on a card"
      value={edit @address}
    />
    if not @typed.is_empty() and Email.read(@typed) is none {
      <small class="warning">"This doesn’t look like an email address yet."</small>
    }
  </label>
}

// In a form that adds someone, the menu never turns to whoever has the chosen person's id now.
view PersonPicker(
  label: Str,
  people: [Person],
  chosen: Person?,
  is_adding: Bool,
  on.choose: Person?,
) {
  live names = words.distinct_names(wedding.family, wedding.guests, people)
  live options =
    List.filled_by(people.size, at => Option { id: Int(people[at].id), label: @names[at] })
  live is_lost =
    is_adding and chosen is some(meant) and not wedding.family.still_has(meant.id, meant.name)

  <Picker
    label={label}
    none_label="Nobody"
    options={@options}
    chosen={chosen.map(it => Int(it.id))}
    lost_name={if @is_lost { chosen?.name } else { none }}
    on.choose={on.choose(people.first_where(it => Int(it.id) == value))}
  />
}

fn by_name(take people: List<Person>) -> List<Person> {
  locale.sort_by(edit people, it => it.name)
  people
}
