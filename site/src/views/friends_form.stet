// The form for adding many friends at once.
import widgets/dialog
import widgets/toasts
import ../rules/pasted_names { add_households, preview, read_households }
import ../wedding
import ./groups_field { GroupsField }

pub view FriendsDialog(on.close) {
  var typed = ""
  var groups = List<Text>()
  live households = read_households(@typed)
  live expected = preview(wedding.family, @households)
  live how_many = @households.sum(names => names.size).with_noun("friend", "friends")

  fn save(added: [List<Text>], joined: [Text]) {
    wedding.change(it => add_households(edit it.family, added, joined))
    toasts.show("Added {@how_many}.")
    on.close()
  }

  <dialog.AlertDialog aria-label="Add friends" on.close={on.close()}>
    <h2>"Add friends"</h2>
    <form on.submit={save(@households, @groups)}>
      <label>
        "One household on each line"
        <textarea
          autofocus
          rows="6"
          placeholder="Ann Lee & Bo Chan\nCy Young"
          value={edit @typed}
        ></textarea>
      </label>
      <small class="muted">
        "Join names with “&”. The first two on a line come as a pair, if both are single."
      </small>
      <GroupsField chosen={edit @groups}/>
      for name in @expected.ambiguous {
        <p class="alert danger" role="alert">
          "More than one person is called {name}. Take that name out to add the rest."
        </p>
      }
      <footer>
        <button type="button" on.click={on.close()}>"Cancel"</button>
        <button
          class="primary"
          disabled={@households.is_empty() or not @expected.ambiguous.is_empty()}
        >
          "Add {@how_many}"
        </button>
      </footer>
    </form>
  </dialog.AlertDialog>
}
