// The frame around the couple's screens.
import icons { Icon }
import router
import widgets/toasts
import widgets/tooltips
import ../wedding
import ./fairness_screen { FairnessScreen }
import ./households_screen { HouseholdsScreen }
import ./person_sheet { PersonSheet }
import ./rules_screen { RulesScreen }

table Screen | title: Str {
  rules      | "Rules"
  fairness   | "Fairness"
  households | "Households"
}

// The screen is in the address's fragment, so that the page needs nothing of the host that serves
// it.
live screen = Screen.from_name(router.fragment()) else :rules

pub view Planner() {
  <div class="shell">
    <header>
      <h1 class="brand"><Icon name={icons.heart_handshake}/><span>{wedding.plan.hosts()}</span></h1>
      <nav>
        <Link to={:rules}><Icon name={icons.list_checks}/></Link>
        <Link to={:fairness}><Icon name={icons.scale}/></Link>
        <Link to={:households}><Icon name={icons.mail}/></Link>
      </nav>
    </header>
    <main>
      match @screen {
        :rules => <RulesScreen/>
        :fairness => <FairnessScreen/>
        :households => <HouseholdsScreen/>
      }
    </main>
    <PersonSheet/>
    <toasts.ToastList/>
    <tooltips.Tooltips/>
  </div>
}

view Link(to: Screen, children: view()) {
  <a href="#{to.name}" aria-current={if @screen == to { "page" }}>
    children() {to.title}
  </a>
}
