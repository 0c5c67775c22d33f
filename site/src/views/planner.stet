// The frame around the couple's screens.
import icons { Icon }
import router
import widgets/dialog
import widgets/shortcuts
import widgets/toasts
import widgets/tooltips
import ../wedding
import ./fairness_screen { FairnessScreen }
import ./guests_screen { GuestsScreen }
import ./households_screen { HouseholdsScreen }
import ./person_form { PersonDialog }
import ./person_sheet { PersonSheet }
import ./rules_screen { RulesScreen }
import ./wedding_menu { StartDialog, WeddingMenu }

table Screen | title: Str {
  rules      | "Rules"
  guests     | "Guests"
  fairness   | "Fairness"
  households | "Households"
}

type Command = undo | redo

const commands = [
  shortcuts.Command { id: Command.undo, label: "Undo", keys: "mod+z" },
  shortcuts.Command { id: Command.redo, label: "Redo", keys: "mod+shift+z" },
]

// The screen is in the address's fragment, so that the page needs nothing of the host that serves
// it.
live screen = Screen.from_name(router.fragment()) else :rules

pub view Planner() {
  var listener = shortcuts.Listener()

  task start_at_the_top {
    restart on @screen

    Window.scroll_to("top")
  }

  fn press(key: KeyEvent) {
    command = @listener.press(key, commands) else return
    match command {
      :undo => wedding.undo_change()
      :redo => wedding.redo_change()
    }
  }

  <div id="top" class="shell" on.keydown={press(event)}>
    <header>
      <h1 class="brand"><Icon name={icons.heart_handshake}/><span>{wedding.plan.hosts()}</span></h1>
      <nav>
        <Link to={:rules}><Icon name={icons.list_checks}/></Link>
        <Link to={:guests}><Icon name={icons.users}/></Link>
        <Link to={:fairness}><Icon name={icons.scale}/></Link>
        <Link to={:households}><Icon name={icons.mail}/></Link>
      </nav>
      <div class="row tools">
        <button
          class="ghost icon"
          aria-label="Undo"
          data-tip="Undo"
          disabled={not wedding.can_undo}
          on.click={wedding.undo_change()}
        >
          <Icon name={icons.undo_2}/>
        </button>
        <button
          class="ghost icon"
          aria-label="Redo"
          data-tip="Redo"
          disabled={not wedding.can_redo}
          on.click={wedding.redo_change()}
        >
          <Icon name={icons.redo_2}/>
        </button>
        <WeddingMenu/>
      </div>
    </header>
    <main>
      if wedding.is_unreadable {
        <p class="alert danger" role="alert">
          "The wedding that was saved here can’t be read. If you have a backup, open that."
        </p>
      }
      match @screen {
        :rules => <RulesScreen/>
        :guests => <GuestsScreen/>
        :fairness => <FairnessScreen/>
        :households => <HouseholdsScreen/>
      }
    </main>
    <PersonSheet/>
    <PersonDialog/>
    <StartDialog/>
    <dialog.ConfirmDialog/>
    <toasts.ToastList/>
    <tooltips.Tooltips/>
  </div>
}

view Link(to: Screen, children: view()) {
  <a href="#{to.name}" aria-current={if @screen == to { "page" }}>
    children() {to.title}
  </a>
}
