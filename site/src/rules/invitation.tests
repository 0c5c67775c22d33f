import ./clause { Clause }
import ./fixtures { cousins, id_of, party, small_family }
import ./guests { guests_of }

fn invitation_to(name: Str) -> Invitation {
  family = small_family()
  dinner = party([Clause { ..cousins, ages: :at_least }])
  tea = party([Clause { circle: :relatives(:aunt_or_uncle) }])
  occasions = [
    Occasion { ..dinner, notice: Notice { name: "Dinner" } },
    Occasion { ..tea, notice: Notice { name: "Tea" } },
  ]
  household = family.find(id_of(name))?.household else panic("they're in the family")
  invitation_for("Ada & Bo", guests_of(family), occasions, :household(household))
}

fn lines(invitation: Invitation) -> List<Text> {
  invitation.entries.map(entry => "{entry.notice.name}: {entry.names.join(" ")}")
}

test "a household sees each occasion that any of them may attend, and who may" {
  expect lines(invitation_to("Aunt")) == ["Dinner: Dot", "Tea: Aunt"]
  expect lines(invitation_to("Cal")) == ["Dinner: Cal Pat"]
}

test "someone who's invited to nothing isn't addressed" {
  expect invitation_to("Eve").addressees == ["Aunt", "Dot"]
  expect invitation_to("Gus") == Invitation { hosts: "Ada & Bo", addressees: [], entries: [] }
}
