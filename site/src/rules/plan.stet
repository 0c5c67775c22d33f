// All that's saved about a wedding.
import json { Json }
import ./clause { Clause }
import ./family { Details, Family, Side, is_host }
import ./groups { spell_groups }
import ./holdings { Holdings }
import ./occasion { Capacity, Notice, Occasion }
import ./person { PersonId }

pub data Plan {
  family: Family,
  occasions: List<Occasion> = [],
  holdings: Holdings = Holdings(),
  is_sample: Bool = false,
}

pub Plan is Json

// A new wedding has one occasion with one clause, so that the first guest added is counted.
pub fn Plan.new(first_host: Str, second_host: Str) -> Plan {
  var plan = Plan { family: Family(first_host, second_host) }
  plan.add_occasion(Notice { name: "Ceremony" }, none, [Clause { circle: :everyone }])
  plan
}

pub fn Plan.hosts(self) -> Text {
  Side.all.map(side => @family.short_name(side.host)).join(" & ")
}

pub fn Plan.add_occasion(
  edit self,
  notice: Notice,
  capacity: Capacity?,
  clauses: [Clause],
) -> ignorable Int {
  // It's never taken for another occasion, even one that's been removed, so nobody holds it.
  claim @occasions.last()?.id == result and every was in old @occasions { was.id != result }
  claim every someone: PersonId { @holdings.notice(someone, result) is none }
  claim identical(@holdings, old @holdings)

  // A removed occasion's id is still in use while anyone holds it.
  used = @occasions.map(it => it.id) + @holdings.occasion_ids().keys()
  id = (used.max() else 0) + 1
  var added = Occasion { id, notice, capacity }
  for each in clauses { added.add_clause(each) }
  @occasions.push(added)
  id
}

// Does nothing if the occasion has been removed.
pub fn Plan.change_occasion(edit self, id: Int, change: fn(edit Occasion)) {
  if edit @occasions.first_where(it => it.id == id) is some(found) { change(edit found) }
}

// Whoever was sent it still holds it, so they're flagged.
pub fn Plan.remove_occasion(edit self, id: Int) {
  claim identical(self, Plan { ..old self, occasions: @occasions })
  claim @occasions == old @occasions.filter(it => it.id != id)

  @occasions.retain(it => it.id != id)
}

// Another wedding uses the same ids, so a form knows its occasion by its name too.
pub fn Plan.still_has(self, opened: Occasion) -> Bool {
  @occasions.any(it => it.id == opened.id and it.notice.name == opened.notice.name)
}

// The occasions in the order that they happen, with those that have no date yet at the end.
pub fn Plan.schedule(self) -> List<Occasion> {
  claim is_permutation(result, @occasions)

  @occasions.sorted_by(it => {
    (
      it.notice.date is none,
      it.notice.date.map(day => "{day}") else "",
      it.notice.starts?.ms_since_midnight() else 0,
    )
  })
}

pub fn Plan.groups_in_clauses(self) -> List<Text> {
  @occasions
    .flat_map(it => it.clauses)
    .filter_map(it => if it.circle is :group(name) { copy name } else { none })
}

pub fn Plan.add_person(edit self, details: Details) -> ignorable PersonId {
  claim identical(@holdings, old @holdings)
  claim identical(@occasions, old @occasions)

  groups = spell_groups(details.groups, @family.people, @groups_in_clauses())
  @family.add(Details { ..details, groups })
}

pub fn Plan.remove_person(edit self, id: PersonId) {
  // They still hold what they were sent, so they're flagged.
  claim identical(@holdings.notices, old @holdings.notices)

  claim if not is_host(id) and old @family.find(id) is not none {
    @family.lacks_only(old @family, id)
  }

  claim @occasions.size == old @occasions.size
  claim every at, was in old @occasions {
    @occasions[at].changes_no_choice_but(was, id) and not @occasions[at].choices.has(id)
  }

  if @family.find(id) is some(leaving) { @holdings.keep_name(leaving) }
  @family.remove(id)
  for edit each in @occasions { each.choose(id, none) }
}
