// The screen where the couple pick an occasion, write its rules and see whom they invite.
import widgets/tabs
import ../wedding
import ./guest_map { GuestMap }
import ./occasion_tabs { OccasionTabs }

var selected_id: Int? = none

// Until one is picked, the occasion with the most rules has the most to show.
live selected = wedding.occasions.first_where(it => it.id == @selected_id)
  else wedding.occasions.max_by(it => it.clauses.size)

pub view RulesScreen() {
  if @selected is some(occasion) {
    <OccasionTabs selected={occasion.id} on.select={@selected_id = value}/>
    <tabs.Panel id="occasions"><GuestMap occasion={occasion}/></tabs.Panel>
  }
}
