// The pieces from which a clause is built, each with its words. In order, they read as a sentence.
import ./rules/clause { Ages, Circle, Effect, Reach }
import ./rules/family { Family, Side }
import ./rules/kinship { Relation }

pub data Phrase<T> { meaning: T, text: Text }

pub const effects: List<Phrase<Effect>> = [
  Phrase { meaning: :invite, text: "Invite" },
  Phrase { meaning: :leave_out, text: "Leave out" },
]

pub const reaches: List<Phrase<Reach>> = [
  Phrase { meaning: :alone, text: "on their own" },
  Phrase { meaning: :partner, text: "and their partners" },
  Phrase { meaning: :household, text: "and their households" },
]

// The clause's own circle is always offered, even if it's a group that has lost its last member.
pub fn circles(family: Family, current: Circle) -> List<Phrase<Circle>> {
  var offered: List<Circle> = [:everyone, :all_relatives, :close_family]
  offered += Relation.all.map(it => Circle.relatives(it))
  offered.push(:all_friends)
  offered += family.groups().map(it => Circle.group(it))
  if not offered.has(current) { offered.push(current) }

  offered.map(it => Phrase { meaning: it, text: circle_text(it) })
}

pub fn circle_text(circle: Circle) -> Text {
  match circle {
    :everyone => "everyone"
    :all_relatives => "all relatives"
    :close_family => "close family"
    :relatives(:child) => "our children"
    :relatives(relation) => relation.plural
    :all_friends => "all friends"
    :group(name) => "{name} friends"
  }
}

pub fn sides(family: Family) -> List<Phrase<Side?>> {
  var offered: List<Phrase<Side?>> = [Phrase { meaning: none, text: "on both sides" }]
  for side in Side.all {
    offered.push(Phrase { meaning: side, text: "on {family.short_name(side.host)}’s side" })
  }

  offered
}

pub fn ages(effect: Effect) -> List<Phrase<Ages>> {
  Ages.all.map(it => Phrase { meaning: it, text: ages_text(effect, it) })
}

table ages_text(effect: Effect, kind: Ages) -> Str {
  _          | :all_ages => "at any age"
  :invite    | :at_least => "but nobody under"
  :invite    | :under    => "but only those under"
  :leave_out | :at_least => "unless they’re under"
  :leave_out | :under    => "if they’re under"
}
