// The form for adding many friends at once.
import widgets/dialog
import widgets/toasts
import ../rules/forms { try_add_friends }
import ../rules/groups { are_all_blank }
import ../rules/pasted_names { Preview, default_group, preview, read_households }
import ../wedding
import ../words
import ./groups_field { GroupsField }

pub view FriendsDialog(on.close) {
  var typed = ""
  var groups = List<Text>()
  live households = read_households(@typed)
  live expected = preview(wedding.family, @households)
  live how_many = @expected.newcomers.with_noun("friend", "friends")
  live is_ambiguous = not @expected.ambiguous.is_empty()

  fn save(added: [List<Text>], joined: [Text]) {
    message = if @expected.newcomers == 0 { "Done. Nobody was new." } else { "Added {@how_many}." }
    wedding.change(it => try_add_friends(edit it, added, joined))

    // Another tab may just have added a namesake.
    if @is_ambiguous { return }
    toasts.show(message)
    on.close()
  }

  <dialog.AlertDialog aria-label="Add friends" on.close={on.close()}>
    <h2>"Add friends"</h2>
    <form on.submit={save(@households, @groups)}>
      <label>
        "One household on each line"
        <textarea
          autofocus
          rows="6"
          placeholder="Ann Lee & Bo Chan\nCy Young"
          value={edit @typed}
        ></textarea>
      </label>
      <small class="muted">
        "Join names with “&”. The first two on a line come as a pair, if both are single."
      </small>
      <GroupsField chosen={edit @groups}/>
      // This keeps its room when it's hidden. Pressing a button enters a group that's half typed,
      // and the button mustn't move away before it's released.
      <small class="muted group-note" class.unneeded={not are_all_blank(@groups)}>
        "With no group chosen, new people go in a group called “{default_group}”."
      </small>
      if not @households.is_empty() { <Summary expected={@expected}/> }
      <footer>
        <button type="button" on.click={on.close()}>"Cancel"</button>
        <button class="primary" disabled={@households.is_empty() or @is_ambiguous}>
          if @expected.newcomers == 0 { "Confirm" } else { "Add {@how_many}" }
        </button>
      </footer>
    </form>
  </dialog.AlertDialog>
}

view Summary(expected: Preview) {
  <div class="summary" role="status">
    for name in expected.ambiguous {
      <p class="alert danger">
        "More than one person is called {name}. Take that name out to add the rest."
      </p>
    }
    <p>
      match expected.newcomers {
        0 => "Nobody is new."
        1 => "1 person is new."
        else => "{expected.newcomers} people are new."
      }
    </p>
    if not expected.recognized.is_empty() {
      <p>"Already in the wedding: {words.listed(expected.recognized.keys())}."</p>
    }
    if not expected.repeated.is_empty() {
      <p>"Repeated here, and added once: {words.listed(expected.repeated.keys())}."</p>
    }
    <small class="muted">"A different person of the same name goes in by “Add someone”."</small>
  </div>
}
