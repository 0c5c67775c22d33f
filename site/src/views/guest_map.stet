// Everyone at a glance: both family trees, and the friends beside them.
import ../rules/family { Side }
import ../tree/badges { Badges, Standing }
import ../tree/clusters { clusters_of }
import ../wedding
import ./family_tree { FamilyTree, Pair }

// With more guests than this, the trees need the whole width, and the friends go below them.
const crowd_size = 50

pub view GuestMap(badges: Badges) {
  live clusters = clusters_of(wedding.family)

  <section
    class="panel map"
    class.crowded={wedding.guests.size > crowd_size}
    aria-label="Who is invited"
  >
    <Legend/>
    <div class="trees">
      for side in Side.all {
        <section>
          <h3>"{wedding.family.short_name(side.host)}’s family"</h3>
          <FamilyTree host={side.host} badges={badges}/>
        </section>
      }
    </div>
    if not @clusters.is_empty() {
      <div class="clusters">
        for at, cluster in @clusters key at {
          <section>
            <h3>{cluster.title}</h3>
            <div class="pairs">
              for unit in cluster.units key unit[0] { <Pair people={unit} badges={badges}/> }
            </div>
          </section>
        }
      </div>
    }
  </section>
}

view Legend() {
  <ul class="legend">
    for standing in [Standing.invited, :brought, :uninvited, :excluded] {
      <li><span class="dot" data-status={standing}></span>{standing.label}</li>
    }
    <li><span class="dot flagged"></span>"Partner or sibling is invited"</li>
  </ul>
}
