// Starting a wedding, and keeping it in a file.
import browser
import icons { Icon }
import json
import router
import unicode
import uploads
import widgets/dialog
import widgets/menus
import widgets/toasts
import ../rules/backup { read_plan }
import ../rules/family { Details, Side }
import ../rules/plan { Plan }
import ../rules/sample { sample_plan }
import ../wedding
import ./known_as_field { KnownAsField }

var is_starting = false

pub view WeddingMenu() {
  <menus.Popover
    class="ghost icon"
    aria-label="Wedding file"
    data-tip="Wedding file"
    popup_label="Wedding file"
  >
    view label() { <Icon name={icons.folder_heart}/> }
    <div class="commands">
      <small class="muted">"Your wedding is saved in this browser, and nowhere else."</small>
      <button class="ghost" on.click={save_backup()}>
        <Icon name={icons.download}/>"Download a backup"
      </button>
      <uploads.FileButton
        class="ghost"
        accept=".json"
        multiple={false}
        on.files={for file in value { open_backup(file) }}
      >
        <Icon name={icons.upload}/>"Open a backup"
      </uploads.FileButton>
      <button class="ghost" on.click={ask_for_names()}>
        <Icon name={icons.sparkles}/>"Start a new wedding"
      </button>
      <button class="ghost" on.click={switch_to(sample_plan())}>
        <Icon name={icons.book_open}/>"Open the sample"
      </button>
    </div>
  </menus.Popover>
}

// Says what to do first.
pub view Welcome() {
  if wedding.is_unreadable { return }
  if wedding.plan.is_sample {
    <p class="welcome">
      <b>"Who’s invited to what?"</b>
      " Change a word in this sample wedding’s rules, and watch the family tree. "
      <button class="link" on.click={ask_for_names()}>"Start your own wedding"</button>
    </p>
  } else if wedding.guests.is_empty() {
    <p class="welcome">
      <b>"Now for the people."</b>
      " Click yourselves on the tree to add a parent, and go on from there. Add friends under "
      <a href="#guests">"the guest list"</a>"."
    </p>
  }
}

pub view StartDialog() {
  if @is_starting { <HostsForm/> }
}

view HostsForm() {
  var first = ""
  var second = ""
  var first_known_as = ""
  var second_known_as = ""

  fn start() {
    var started = Plan(@first, @second)
    for (side, known_as) in [(Side.first, @first_known_as), (Side.second, @second_known_as)] {
      host = started.family.details(side.host) else panic("a new wedding has its hosts")
      started.family.update(side.host, Details { ..host, known_as })
    }

    wedding.open(started)
    @is_starting = false
    router.push("#rules")
  }

  <dialog.AlertDialog aria-label="Who’s getting married?" on.close={@is_starting = false}>
    <h2>"Who’s getting married?"</h2>
    <form on.submit={start()}>
      <div class="fields">
        <label>"Your name" <input autofocus value={edit @first}/></label>
        <KnownAsField
          aria-label="Known as (you)"
          full_name={@first}
          known_as={edit @first_known_as}
        />
        <label>"Your partner’s name" <input value={edit @second}/></label>
        <KnownAsField
          aria-label="Known as (your partner)"
          full_name={@second}
          known_as={edit @second_known_as}
        />
      </div>
      <p class="muted">{replacement_warning()}</p>
      <footer>
        <button type="button" on.click={@is_starting = false}>"Cancel"</button>
        <button class="primary" disabled={[@first, @second].any(it => unicode.trim(it).is_empty())}>
          "Start"
        </button>
      </footer>
    </form>
  </dialog.AlertDialog>
}

fn replacement_warning() -> Text {
  "This replaces {wedding.plan.hosts()}’s wedding. You can undo that at once, but only a backup keeps it."
}

fn ask_for_names() {
  menus.close_popover()
  @is_starting = true
}

fn save_backup() {
  menus.close_popover()
  Files.download(File([json.encode(wedding.plan)], "wedding.json"))
}

action open_backup(file: File) {
  queue if running

  if await Files.read_text(file) is some(text) and read_plan(text) is some(opened) {
    switch_to(opened)
  } else {
    toasts.show("That file isn’t a wedding backup, so nothing has changed.", kind: :error)
  }
}

action switch_to(opened: Plan) {
  queue if running

  menus.close_popover()
  if await dialog.confirm(
    "Open {opened.hosts()}’s wedding?",
    detail: replacement_warning(),
    accept: "Open",
  ) {
    wedding.open(opened)
  }
}
