// One person who's flagged at an occasion, and a way to mend that.
import icons { Icon }
import ../rules/dropped { Dropped, mark_as_told }
import ../rules/fairness { Flag, Stranded }
import ../rules/guests { Guest }
import ../rules/occasion { Occasion }
import ../rules/person { PersonId }
import ../rules/verdict { decide }
import ../wedding
import ../words

// The context is said before the cause, and is the occasion's name or the kind of flag.
pub view FlagRow(flag: Flag, occasion: Occasion, context: Str) {
  guest = wedding.guests.first_where(it => it.person.id == flag.left_out) else return
  name = guest.person.short_name()
  others = words.listed(flag.invited.map(id => wedding.family.short_name(id)))
  verb = if flag.invited.size == 1 { "is" } else { "are" }
  is_mild = not occasion.excludes(flag.left_out) and flag.only_favors_a_parent(wedding.family)
  cause = if is_mild {
    "{others} is one of your parents"
  } else {
    words.reason(wedding.family, decide(wedding.guests, occasion, guest))
  }

  <li class="finding" class.mild={is_mild}>
    <Icon name={if flag.tie == :couple { icons.heart_crack } else { icons.users }}/>
    <div>
      <p>"{others} {verb} invited, but not {name}"</p>
      <small>"{context} · {cause}"</small>
    </div>
    <Remedy left_out={flag.left_out} occasion={occasion}/>
  </li>
}

pub view StrandedRow(flag: Stranded, occasion: Occasion) {
  companion = wedding.family.short_name(flag.companion)

  <li class="finding">
    <Icon name={icons.unlink}/>
    <div>
      <p>"{wedding.family.short_name(flag.left_out)} would have come with {companion}"</p>
      <small>"{occasion.notice.name} · {companion} is only on the tree"</small>
    </div>
    <Remedy left_out={flag.left_out} occasion={occasion}/>
  </li>
}

pub view DroppedRow(flag: Dropped) {
  (person, occasion_id) = (flag.person, flag.occasion_id)
  guest: read Guest? = wedding.guests.first_where(it => it.person.id == person)
  occasion: read Occasion? = wedding.occasions.first_where(it => it.id == occasion_id)
  former = wedding.plan.holdings.former_names.get(person)
  name = former?.short else wedding.family.short_name(person)
  occasion_name = words.occasion_name(wedding.plan, occasion_id, flag.notice)
  cause = if former is some(removed) {
    "{removed.full} has been removed"
  } else {
    match (guest, occasion) {
      (_, none) => "The event has been removed"
      (none, _) => "{name} is only on the tree"
      (some(found), some(held)) => words.reason(wedding.family, decide(wedding.guests, held, found))
    }
  }

  <li class="finding">
    <Icon name={icons.mail_warning}/>
    <div>
      <p>"{name} was invited, but isn’t now"</p>
      <small>"{occasion_name} · {cause}"</small>
    </div>
    <span class="remedies">
      if guest is not none and occasion is some(held) {
        <Remedy left_out={person} occasion={held}/>
      }
      <button
        class="small"
        aria-label="Mark as told: {name} ({occasion_name})"
        on.click={wedding.change(it => mark_as_told(edit it, person, occasion_id))}
      >
        "Mark as told"
      </button>
    </span>
  </li>
}

view Remedy(left_out: PersonId, occasion: Occasion) {
  name = wedding.family.short_name(left_out)
  is_excluded = occasion.excludes(left_out)
  remedy = if is_excluded { "Stop excluding {name}" } else { "Invite {name}" }

  <button
    class="small"
    aria-label="{remedy} ({occasion.notice.name})"
    on.click={wedding.choose(occasion.id, left_out, if is_excluded { none } else { :invite })}
  >
    {remedy}
  </button>
}
