// A note speaks of occasions by name, so no two may be given the same one.
import unicode
import ./occasion { Notice, Occasion }
import ./plan { Plan }

// An old wedding may have two occasions of one name, so a form can keep the one that it opened
// with.
pub fn is_name_taken(plan: Plan, opened: read Occasion?, entered: Notice) -> Bool {
  opened?.notice.name != entered.name
    and plan.occasions.any(it => it.id != opened?.id and it.notice.name_key() == entered.name_key())
}

// Each name that several occasions have, as the first of them spells it.
pub fn shared_names(plan: Plan) -> List<Text> {
  var spellings = Map<Text, List<Text>>()
  for each in plan.schedule() {
    spellings.get_or_insert(each.notice.name_key(), []).push(unicode.trim(each.notice.name))
  }

  spellings.values().filter(names => names.size > 1).map(names => names[0])
}

// Any two occasions that share a name were called just that earlier too.
pub spec fn has_no_new_namesakes(plan: Plan, earlier: Plan) -> Bool {
  every one in plan.occasions {
    every other in plan.occasions {
      one.id == other.id
        or one.notice.name_key() != other.notice.name_key()
        or earlier.still_has(one)
    }
  }
}
