// The screen where the couple pick an occasion, write its rules and see whom they invite.
import widgets/tabs
import ../rules/occasion { Occasion }
import ../tree/badges { badges_for, spotlight }
import ../wedding
import ./clause_list { ClauseList }
import ./guest_map { GuestMap }
import ./occasion_tabs { OccasionTabs }

// The page opens at the occasion with the most rules, which has the most to show.
var selected_id = wedding.occasions.max_by(it => it.clauses.size)?.id

live selected =
  wedding.occasions.first_where(it => it.id == @selected_id) else wedding.occasions.first()

pub view RulesScreen() {
  if @selected is some(occasion) {
    <OccasionTabs selected={occasion.id} on.select={@selected_id = value}/>
    <tabs.Panel id="occasions"><Workspace occasion={occasion}/></tabs.Panel>
  }
}

view Workspace(occasion: Occasion) {
  var pointed_id: Int? = none
  live pointed = occasion.clauses.find_where(it => it.id == @pointed_id)
  live badges = badges_for(wedding.family, wedding.guests, occasion)

  <div class="workspace">
    <div class="controls">
      <ClauseList occasion={occasion} badges={@badges} on.point={@pointed_id = value}/>
    </div>
    <GuestMap badges={spotlight(@badges, @pointed)}/>
  </div>
}
