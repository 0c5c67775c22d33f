// The screen where the couple pick an occasion, write its rules and see whom they invite.
import icons { Icon }
import widgets/tabs
import ../rules/dropped { dropped_from }
import ../rules/fairness { Tie, flags_for, stranded_at }
import ../rules/occasion { Occasion }
import ../tree/badges { badges_for, spotlight }
import ../wedding
import ./choice_menu { ChoiceMenu }
import ./clause_list { ClauseList }
import ./flag_row { DroppedRow, FlagRow, StrandedRow }
import ./guest_map { GuestMap }
import ./occasion_form { OccasionDialog }
import ./occasion_tabs { OccasionTabs }
import ./wedding_menu { Welcome }

// The page opens at the occasion with the most rules, which has the most to show.
var selected_id = wedding.occasions.max_by(it => it.clauses.size)?.id

live selected =
  wedding.occasions.first_where(it => it.id == @selected_id) else wedding.occasions.first()

pub view RulesScreen() {
  var is_adding = false
  var edited: Occasion? = none

  // It may be shown only for being the first, which a new date could change.
  fn revise(shown: Occasion) {
    @selected_id = shown.id
    @edited = copy shown
  }

  <Welcome/>
  if @selected is some(occasion) {
    <div class="strip">
      <OccasionTabs selected={occasion.id} on.select={@selected_id = value}/>
      <button class="ghost add" on.click={@is_adding = true}>
        <Icon name={icons.plus}/>"Add event"
      </button>
    </div>
    <tabs.Panel id="occasions">
      <Workspace occasion={occasion} on.revise={revise(occasion)}/>
    </tabs.Panel>
  } else {
    <div class="empty">
      <p>"There are no events yet."</p>
      <button class="primary" on.click={@is_adding = true}>"Add event"</button>
    </div>
  }
  if @edited is some(opened) {
    <OccasionDialog key={opened.id} existing={opened} on.close={@edited = none}/>
  }
  if @is_adding {
    <OccasionDialog
      key="new"
      existing={none}
      on.add={@selected_id = value}
      on.close={@is_adding = false}
    />
  }
}

view Workspace(occasion: Occasion, on.revise) {
  var pointed_id: Int? = none
  live pointed = occasion.clauses.find_where(it => it.id == @pointed_id)
  live badges = badges_for(wedding.family, wedding.guests, occasion)

  <div class="workspace">
    <div class="controls">
      <ClauseList
        occasion={occasion}
        badges={@badges}
        on.point={@pointed_id = value}
        on.revise={on.revise()}
      />
      <Exceptions occasion={occasion}/>
      <Flags occasion={occasion}/>
    </div>
    <GuestMap badges={spotlight(@badges, @pointed)}/>
  </div>
}

view Exceptions(occasion: Occasion) {
  live named = wedding.guests.filter(it => occasion.choices.has(it.person.id))

  if not @named.is_empty() {
    <section class="panel stack" aria-label="Decided by name">
      <h3>"Decided by name"</h3>
      <ul class="list">
        for guest in @named key guest.person.id {
          <li><div>{guest.person.name}</div><ChoiceMenu guest={guest} occasion={occasion}/></li>
        }
      </ul>
    </section>
  }
}

view Flags(occasion: Occasion) {
  live dropped = dropped_from(wedding.plan, wedding.guests, occasion.id)
  live flags = Tie.all.flat_map(tie => flags_for(wedding.guests, occasion, tie))
  live stranded = stranded_at(wedding.guests, wedding.tree_only, occasion)

  <section class="panel stack" tabindex="-1" aria-label="Worth a second look">
    if @dropped.is_empty() and @flags.is_empty() and @stranded.is_empty() {
      <p class="status success">"No couples or siblings are split up."</p>
    } else {
      <h3>"Worth a second look"</h3>
      <ul class="list">
        for flag in @dropped key flag.person { <DroppedRow flag={flag}/> }
        for flag in @flags key (flag.tie, flag.left_out) {
          <FlagRow
            flag={flag}
            occasion={occasion}
            context={if flag.tie == :couple { "Split couple" } else { "Siblings" }}
          />
        }
        for flag in @stranded key flag.left_out { <StrandedRow flag={flag} occasion={occasion}/> }
      </ul>
    }
  </section>
}
