// The form for adding a person, or changing one.
import email { Email }
import locale
import unicode
import widgets/dialog
import widgets/toasts
import ../rules/family { Details, is_host }
import ../rules/newcomer { likely_housemate }
import ../rules/person { Age, Person, PersonId, max_parents }
import ../wedding
import ../words
import ./groups_field { GroupsField }
import ./known_as_field { KnownAsField }

pub type Subject = newcomer | new_parent_of(PersonId) | existing(PersonId)

var request: (Subject, Details)? = none

pub fn open_person_form(subject: Subject, initial: Details) { @request = (subject, initial) }

pub view PersonDialog() {
  (subject, initial) = @request else return
  title = match subject {
    :newcomer => "Add someone"
    :new_parent_of(child) => "Add {wedding.family.short_name(child)}’s parent"
    :existing(_) => "Edit {initial.name}"
  }

  <dialog.AlertDialog aria-label={title} on.close={@request = none}>
    <h2>{title}</h2>
    <Form subject={subject} initial={initial} on.save={save(subject, initial, value)}/>
  </dialog.AlertDialog>
}

fn is_outdated(subject: Subject, initial: Details) -> Bool {
  match subject {
    :newcomer => false
    :new_parent_of(child) =>
      not (wedding.family.find(child) is some(found) and found.parents.size < max_parents)
    :existing(id) => not wedding.family.still_has(id, initial.name)
  }
}

// A new parent's own parents will be the child's ancestors too.
fn can_be_parent_of(subject: Subject, parent: PersonId) -> Bool {
  match subject {
    :newcomer => true
    :new_parent_of(id) | :existing(id) => wedding.family.can_be_parent(parent, id)
  }
}

fn save(subject: Subject, initial: Details, details: Details) {
  wedding.change(it => match subject {
    :newcomer => _ = it.add_person(details)
    :new_parent_of(child) => it.family.add_parent(it.add_person(details), child)
    :existing(id) => it.update_person(id, initial, details)
  })

  if subject is not :existing(_) { toasts.show("Added {details.name}.") }
  @request = none
}

view Form(subject: Subject, initial: Details, on.save: Details) {
  var draft = copy initial
  var age: Age? = initial.age
  var first_parent: PersonId? = initial.parents.get(0)
  var second_parent: PersonId? = initial.parents.get(1)
  var is_home_settled = subject is :existing(_) or initial.lives_with is not none
  live id: PersonId? = if subject is :existing(known) { known } else { none }
  live is_guest = not (@id is some(known) and is_host(known))
  live others = by_name(wedding.family.people.filter(it => it.id != @id))
  live possible_parents = @others.filter(it => can_be_parent_of(subject, it.id))
  live parents = [@first_parent, @second_parent].filter_map(it => it)
  live lives_with = if @is_home_settled {
    @draft.lives_with
  } else {
    likely_housemate(@age, @parents)
  }

  fn choose_home(housemate: PersonId?) {
    @draft.lives_with = housemate
    @is_home_settled = true
  }

  <form
    on.submit={on.save(Details { ..@draft, age: @age, parents: @parents, lives_with: @lives_with })}
  >
    <div class="fields">
      <label>"Name" <input autofocus autocomplete="off" value={edit @draft.name}/></label>
      <KnownAsField full_name={@draft.name} known_as={edit @draft.known_as}/>
      <label class="whole-row">
        "Age on the day"
        <input inputmode="numeric" placeholder="Blank for an adult" value={edit @age}/>
      </label>
      <Picker
        label="Parent"
        people={@possible_parents}
        chosen={@first_parent}
        on.choose={@first_parent = value}
      />
      <Picker
        label="Other parent"
        people={@possible_parents}
        chosen={@second_parent}
        on.choose={@second_parent = value}
      />
      if @is_guest {
        <Picker
          label="Comes as a pair with"
          people={@others.filter(it => not is_host(it.id))}
          chosen={@draft.partner}
          on.choose={@draft.partner = value}
        />
        <Picker
          label="Lives with"
          people={@others}
          chosen={@lives_with}
          on.choose={choose_home(value)}
        />
        <EmailField address={edit @draft.email}/>
      }
    </div>
    if @draft.partner is some(partner)
        and wedding.family.partner_of(partner) is some(jilted)
        and jilted != @id {
      <p class="alert warning">
        "{wedding.family.short_name(jilted)} will no longer be in a pair."
      </p>
    }
    if @is_guest {
      <GroupsField chosen={edit @draft.groups}/>
      <label>
        <input type="checkbox" checked={edit @draft.is_tree_only}/>
        "Only on the tree, such as a relative who has died"
      </label>
    }
    if is_outdated(subject, initial) {
      <p class="alert danger" role="alert">
        "Another tab has changed who this is about, so it can’t be saved."
      </p>
    }
    <footer>
      <button type="button" on.click={@request = none}>"Cancel"</button>
      <button
        class="primary"
        disabled={unicode.trim(@draft.name).is_empty() or is_outdated(subject, initial)}
      >
        "Save"
      </button>
    </footer>
  </form>
}

// It only warns, since some real addresses, such as those with accents, aren't an Email.
view EmailField(edit address: Text) {
  live typed = Text(unicode.trim(@address))

  <label class="whole-row">
    "Email"
    <input
      aria-label="Email"
      inputmode="email"
      autocomplete="off"
      autocapitalize="none"
      placeholder="Optional, and never on a card"
      value={edit @address}
    />
    if not @typed.is_empty() and Email.read(@typed) is none {
      <small class="warning">"This doesn’t look like an email address yet."</small>
    }
  </label>
}

view Picker(label: Str, people: [Person], chosen: PersonId?, on.choose: PersonId?) {
  live names = words.distinct_names(wedding.family, wedding.guests, people)

  <label>
    {label}
    <select value={chosen.map(it => Int(it))} on.change={on.choose(value.map(it => PersonId(it)))}>
      <option value="">"Nobody"</option>
      for at, someone in people {
        <option value="{Int(someone.id)}">{@names[at]}</option>
      }
    </select>
  </label>
}

fn by_name(take people: List<Person>) -> List<Person> {
  locale.sort_by(edit people, it => it.name)
  people
}
