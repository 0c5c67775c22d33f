import icons { Icon }
import site
import widgets/tooltips
import ./views/person_sheet { PersonSheet }
import ./views/rules_screen { RulesScreen }
import ./wedding

const config = site.Config { base: "./" }

view Page() {
  <div class="shell">
    <header>
      <h1 class="brand"><Icon name={icons.heart_handshake}/>{wedding.plan.hosts()}</h1>
    </header>
    <main><RulesScreen/></main>
    <PersonSheet/>
    <tooltips.Tooltips/>
  </div>
}
