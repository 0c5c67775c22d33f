// The form for adding a person, or changing one.
import email { Email }
import locale
import unicode
import widgets/dialog
import widgets/toasts
import ../rules/draft { Draft, Menu, draft_of }
import ../rules/family { Details, is_host }
import ../rules/forms { try_add_person, try_edit_person }
import ../rules/newcomer { Newcomer }
import ../rules/person { Person, PersonId }
import ../wedding
import ../words
import ./groups_field { GroupsField }
import ./known_as_field { KnownAsField }
import ./picker { Option, Picker }

type Request = adding(Newcomer) | editing(id: PersonId, opened: Details)

var request: Request? = none

pub fn open_newcomer_form(newcomer: Newcomer) { @request = :adding(newcomer) }

pub fn open_details_form(id: PersonId) {
  @request = :editing(id, wedding.family.details(id) else return)
}

fn close() { @request = none }

pub view PersonDialog() {
  asked = @request else return

  match asked {
    :adding(opened) => <AddingForm opened={opened}/>
    :editing(id, opened) => <EditingForm id={id} opened={opened}/>
  }
}

view AddingForm(opened: Newcomer) {
  var newcomer = copy opened
  live child = opened.child()

  <Form
    title={@child.map(it => "Add {it.short_name()}’s parent") else "Add someone"}
    draft={edit @newcomer.draft}
    descendant={@child?.id}
    lost_menus={@newcomer.lost_menus(wedding.family)}
    is_refused={@newcomer.is_outdated(wedding.family)}
    on.save={save_newcomer(@newcomer)}
  />
}

fn save_newcomer(newcomer: Newcomer) {
  // This tab may only now have heard of another's change.
  if not wedding.change(it => try_add_person(edit it, newcomer)) { return }
  toasts.show("Added {newcomer.draft.name}.")
  close()
}

view EditingForm(id: PersonId, opened: Details) {
  var draft = draft_of(wedding.family, opened)

  <Form
    title="Edit {opened.name}"
    draft={edit @draft}
    own_id={id}
    descendant={id}
    is_refused={not wedding.family.still_has(id, opened.name)}
    on.save={save_edit(id, opened, @draft.details())}
  />
}

fn save_edit(id: PersonId, opened: Details, entered: Details) {
  wedding.change(it => try_edit_person(edit it, id, opened, entered))
  close()
}

// The parents who are chosen will be ancestors of `descendant`, so nobody who descends from that
// person is offered.
view Form(
  title: Str,
  edit draft: Draft,
  own_id: PersonId? = none,
  descendant: PersonId?,
  lost_menus: [Menu] = [],
  is_refused: Bool,
  on.save,
) {
  live is_marrying = own_id is some(id) and is_host(id)
  live menus = Menu.all.filter(it => not @is_marrying or it is :parent | :other_parent)
  live others = by_name(wedding.family.people.filter(it => it.id != own_id))
  live possible_partners = @others.filter(it => not is_host(it.id))
  live possible_parents =
    @others.filter(it => descendant.map(id => wedding.family.can_be_parent(it.id, id)) else true)

  <dialog.AlertDialog aria-label={title} on.close={close()}>
    <h2>{title}</h2>
    <form on.submit={on.save()}>
      <div class="fields">
        <label>"Name" <input autofocus autocomplete="off" value={edit @draft.name}/></label>
        <KnownAsField full_name={@draft.name} known_as={edit @draft.known_as}/>
        <label class="whole-row">
          "Age on the day"
          <input inputmode="numeric" placeholder="Blank for an adult" value={edit @draft.age}/>
        </label>
        for menu in @menus {
          <PersonPicker
            label={menu.label}
            people={match menu {
              :parent | :other_parent => @possible_parents
              :partner => @possible_partners
              :housemate => @others
            }}
            chosen={@draft.chosen(menu)}
            is_lost={lost_menus.has(menu)}
            on.choose={@draft.choose(menu, value)}
          />
        }
        if not @is_marrying { <EmailField address={edit @draft.email}/> }
      </div>
      if not is_refused
          and @draft.partner is some(partner)
          and wedding.family.partner_of(partner.id) is some(jilted)
          and jilted != own_id {
        <p class="alert warning">
          "{wedding.family.short_name(jilted)} will no longer be in a pair."
        </p>
      }
      if not @is_marrying {
        <GroupsField chosen={edit @draft.groups}/>
        <label>
          <input type="checkbox" checked={edit @draft.is_tree_only}/>
          "Only on the tree, such as a relative who has died"
        </label>
      }
      if is_refused {
        <p class="alert danger" role="alert">
          "Another tab has changed who this is about, so it can’t be saved."
        </p>
      }
      <footer>
        <button type="button" on.click={close()}>"Cancel"</button>
        <button class="primary" disabled={unicode.trim(@draft.name).is_empty() or is_refused}>
          "Save"
        </button>
      </footer>
    </form>
  </dialog.AlertDialog>
}

// It only warns, since some real addresses, such as those with accents, aren't an Email.
view EmailField(edit address: Text) {
  live typed = Text(unicode.trim(@address))

  <label class="whole-row">
    "Email"
    <input
      aria-label="Email"
      inputmode="email"
      autocomplete="off"
      autocapitalize="none"
      placeholder="Optional, and never on a card"
      value={edit @address}
    />
    if not @typed.is_empty() and Email.read(@typed) is none {
      <small class="warning">"This doesn’t look like an email address yet."</small>
    }
  </label>
}

view PersonPicker(
  label: Str,
  people: [Person],
  chosen: Person?,
  is_lost: Bool,
  on.choose: Person?,
) {
  live options = as_options(people)

  <Picker
    label={label}
    none_label="Nobody"
    options={@options}
    chosen={chosen.map(it => Int(it.id))}
    lost_name={if is_lost { chosen?.name } else { none }}
    on.choose={on.choose(people.first_where(it => Int(it.id) == value))}
  />
}

fn as_options(people: [Person]) -> List<Option> {
  names = words.distinct_names(wedding.family, wedding.guests, people)
  List.filled_by(people.size, at => Option { id: Int(people[at].id), label: names[at] })
}

fn by_name(take people: List<Person>) -> List<Person> {
  locale.sort_by(edit people, it => it.name)
  people
}
