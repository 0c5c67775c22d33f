// Reads a wedding that was saved, whether in the browser or in a backup.
import json
import ./family { Side }
import ./plan { Plan }

// Saved text may have been edited by hand, so this also checks what the page takes for granted.
pub fn read_plan(text: Str) -> Plan? {
  found = try json.try_decode<Plan>(text)
  is_sound = Side.all.all(side => found.family.find(side.host) is not none)
    and are_distinct(found.occasions.map(it => it.id))
    and found.occasions.all(each => are_distinct(each.clauses.map(it => it.id)))
  if is_sound { found } else { none }
}

fn are_distinct(ids: [Int]) -> Bool { Set.of(ids).size == ids.size }
