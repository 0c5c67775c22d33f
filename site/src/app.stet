import router
import site
import ./rules/guest_link
import ./views/card { GuestPage }
import ./views/planner { Planner }

const config = site.Config { base: "./" }

view Page() {
  if router.fragment().starts_with(guest_link.prefix) {
    <GuestPage fragment={router.fragment()}/>
  } else {
    <Planner/>
  }
}
