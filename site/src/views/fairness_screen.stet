// Everything that might hurt someone's feelings, across all the occasions.
import icons { Icon }
import ../rules/balance { overlooked_kin }
import ../rules/dropped { all_dropped }
import ../rules/fairness { Tie, flags_for, invited_to_nothing, stranded_at }
import ../wedding
import ../words
import ./flag_row { DroppedRow, FlagRow, StrandedRow }
import ./person_sheet { show_person }

pub view FairnessScreen() {
  <hgroup>
    <h2>"Before anyone compares invitations"</h2>
    <p>"You may mean every one of these. It’s better to know before they do."</p>
  </hgroup>
  <div class="topics">
    <DroppedPeople/>
    <Flags tie={:couple} title="Split couples" all_clear="Every couple is invited together."/>
    <Flags
      tie={:siblings}
      title="Siblings treated differently"
      all_clear="Brothers and sisters are all treated alike."
    />
    <StrandedGuests/>
    <UnevenSides/>
    <Forgotten/>
  </div>
}

view DroppedPeople() {
  live found = all_dropped(wedding.plan, wedding.guests)

  <Topic
    title="Invited, then dropped"
    count={@found.size}
    all_clear="Nobody has lost an invitation that they were sent."
  >
    for flag in @found key (flag.occasion_id, flag.person) { <DroppedRow flag={flag}/> }
  </Topic>
}

view Flags(tie: Tie, title: Str, all_clear: Str) {
  live found = wedding.occasions
    .flat_map(it => flags_for(wedding.guests, it, tie).map(flag => (copy it, flag)))
    .sorted_by(((_, flag)) => flag.only_favors_a_parent(wedding.family))

  <Topic title={title} count={@found.size} all_clear={all_clear}>
    for (occasion, flag) in @found key (occasion.id, flag.left_out) {
      <FlagRow flag={flag} occasion={occasion} context={occasion.notice.name}/>
    }
  </Topic>
}

view StrandedGuests() {
  live found = wedding.occasions.flat_map(
    it => stranded_at(wedding.guests, wedding.tree_only, it).map(flag => (copy it, flag))
  )

  <Topic
    title="Nobody to bring them"
    count={@found.size}
    all_clear="Nobody misses an event because someone is only on the tree."
  >
    for (occasion, flag) in @found key (occasion.id, flag.left_out) {
      <StrandedRow flag={flag} occasion={occasion}/>
    }
  </Topic>
}

view UnevenSides() {
  live found = wedding.occasions.flat_map(
    it => overlooked_kin(wedding.guests, it).map(kin => (it.notice.name, kin))
  )

  <Topic
    title="One side but not the other"
    count={@found.size}
    all_clear="Both families are treated alike."
  >
    for at, (name, kin) in @found key at {
      host = wedding.family.short_name(kin.side.host)
      <li class="finding">
        <Icon name={icons.scale}/>
        <div>
          <p>"None of {host}’s {kin.relation.plural} are invited"</p>
          <small>"{name} · At least one is on the other side"</small>
        </div>
      </li>
    }
  </Topic>
}

view Forgotten() {
  live found = invited_to_nothing(wedding.guests, wedding.occasions)

  <Topic
    title="Invited to nothing"
    count={@found.size}
    all_clear="Everyone is invited to something."
  >
    for guest in @found key guest.person.id {
      <li class="finding">
        <Icon name={icons.mail_x}/>
        <div>
          <p>{guest.person.name}</p><small>{words.connection(wedding.family, guest)}</small>
        </div>
        <button class="small" on.click={show_person(guest.person.id)}>
          "Open {guest.person.short_name()}"
        </button>
      </li>
    }
  </Topic>
}

view Topic(title: Str, count: Int, all_clear: Str, children: view()) {
  <section class="panel stack" tabindex="-1" aria-label={title}>
    <h3 class="row">
      {title} if count > 0 { <span class="badge warning">"{count}"</span> }
    </h3>
    if count == 0 {
      <p class="status success">{all_clear}</p>
    } else {
      <ul class="list">children()</ul>
    }
  </section>
}
