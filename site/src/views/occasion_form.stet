// The form for adding an occasion, or for changing one. That's given as it was when the form
// opened.
import unicode
import widgets/dialog
import widgets/toasts
import ../rules/forms { try_add_occasion, try_edit_occasion }
import ../rules/occasion { Capacity, Notice, Occasion }
import ../rules/occasion_names { is_name_taken }
import ../wedding
import ./picker { Option, Picker }

pub view OccasionDialog(existing: Occasion?, on.add: Int, on.close) {
  var notice = existing?.notice else Notice { name: "" }
  var capacity: Capacity? = existing?.capacity
  var model: Occasion? = none
  live title = if existing is none { "Add an event" } else { "Edit the event" }
  live is_outdated = existing is some(opened) and not wedding.plan.still_has(opened)
  live is_model_lost = @model is some(chosen) and not wedding.plan.still_has(chosen)
  live is_name_in_use = not @is_outdated and is_name_taken(wedding.plan, existing, @notice)
  live is_refused = @is_outdated or @is_model_lost or @is_name_in_use

  fn save(entered: Notice, room: Capacity?, chosen: Occasion?) {
    is_saved = match existing {
      some(opened) => wedding.change(it => try_edit_occasion(edit it, opened, entered, room))
      none => wedding.change(it => try_add_occasion(edit it, chosen, entered, room))
    }

    // This tab may only now have heard of another's change.
    if not is_saved and @is_refused { return }
    if existing is none and wedding.plan.occasions.last() is some(added) { on.add(added.id) }

    on.close()
  }

  fn remove(id: Int, name: Str) {
    toasts.show("Removed {name}. Undo brings it back.")
    wedding.change(it => it.remove_occasion(id))
    on.close()
  }

  <dialog.AlertDialog aria-label={@title} on.close={on.close()}>
    <h2>{@title}</h2>
    <form on.submit={save(@notice, @capacity, @model)}>
      <label>"Name" <input autofocus autocomplete="off" value={edit @notice.name}/></label>
      if @is_name_in_use {
        <p class="alert danger" role="alert">
          "Another event has this name, so guests couldn’t tell them apart. Choose another."
        </p>
      }
      <div class="fields">
        <label>"Date" <input type="date" value={edit @notice.date}/></label>
        <label>"Time" <input type="time" value={edit @notice.starts}/></label>
        <label>"Place" <input value={edit @notice.place}/></label>
        <label>
          "Room for how many guests"
          <input inputmode="numeric" placeholder="No limit" value={edit @capacity}/>
        </label>
      </div>
      if existing is none {
        <Picker
          label="Start with"
          none_label="No rules"
          options={wedding.occasions.map(as_option)}
          chosen={@model?.id}
          lost_name={if @is_model_lost { @model?.notice.name } else { none }}
          on.choose={@model = wedding.occasions.first_where(it => it.id == value)}
        />
      }
      if @is_outdated {
        <p class="alert danger" role="alert">
          "Another tab has removed or renamed this event, so it can’t be saved."
        </p>
      }
      if @is_model_lost {
        <p class="alert danger" role="alert">
          "Another tab has removed or renamed the event that this starts with, so it can’t be saved."
        </p>
      }
      <footer>
        if existing is some(found) {
          <button
            type="button"
            class="ghost danger"
            disabled={@is_outdated}
            on.click={remove(found.id, found.notice.name)}
          >
            "Remove event"
          </button>
        }
        <button type="button" class="end" on.click={on.close()}>"Cancel"</button>
        <button class="primary" disabled={unicode.trim(@notice.name).is_empty() or @is_refused}>
          "Save"
        </button>
      </footer>
    </form>
  </dialog.AlertDialog>
}

fn as_option(model: Occasion) -> Option {
  Option { id: model.id, label: "The same guests as {model.notice.name}" }
}
