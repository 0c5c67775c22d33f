// An occasion's rules, as sentences whose parts can be changed and whose order can be dragged.
import icons { Icon }
import extra/sortable { Sortable }
import ../phrases { Phrase }
import ../rules/clause { Clause }
import ../rules/guests { Guest }
import ../rules/head_count { guest_list }
import ../rules/occasion { Occasion }
import ../tree/badges { Badges, Standing }
import ../wedding
import ../words

// `on.point` is given the id of the clause that the pointer is on.
pub view ClauseList(occasion: Occasion, badges: Badges, on.point: Int?, on.revise) {
  fn add(added: Clause) {
    wedding.change_occasion(occasion.id, it => it.add_clause(added))
  }

  fn remove(id: Int) {
    on.point(none)
    wedding.change_occasion(occasion.id, it => it.remove_clause(id))
  }

  <section class="panel stack" tabindex="-1" aria-label="Rules">
    <header>
      <h2>"{occasion.notice.name} rules"</h2>
      <button class="ghost small" on.click={on.revise()}>
        <Icon name={icons.pencil}/>"Edit event"
      </button>
    </header>
    if occasion.clauses.is_empty() {
      <p class="muted">"There are no rules yet. Add one to invite some people."</p>
    } else {
      <Sortable
        key={occasion.id}
        class="clauses"
        label="Rules in order"
        by_handle_only={true}
        items={occasion.clauses}
        id={it => it.id}
        name={it => "the rule about {phrases.circle_text(it.circle)}"}
        on.move={wedding.change_occasion(
          occasion.id,
          it => value.apply(edit it.clauses, each => each.id),
        )}
      >
        view row(shown) {
          at = occasion.clauses.find_where(it => it.id == shown.id) else return
          <div
            class="clause"
            class.leaves-out={shown.effect == :leave_out}
            on.pointerenter={on.point(shown.id)}
            on.pointerleave={on.point(none)}
          >
            <Sentence
              clause={shown}
              name="Rule {at + 1}"
              on.change={wedding.change_occasion(occasion.id, it => it.replace_clause(value))}
            />
            <button
              class="ghost icon small"
              aria-label="Remove rule {at + 1}"
              on.click={remove(shown.id)}
            >
              <Icon name={icons.x}/>
            </button>
            <small class="outcome">
              <b>"Rule {at + 1}"</b>" {outcome(wedding.guests, occasion, badges, at)}"
            </small>
          </div>
        }
      </Sortable>
    }
    <div class="row">
      <button on.click={add(Clause { circle: :close_family })}>
        <Icon name={icons.plus}/>"Invite people"
      </button>
      <button on.click={add(Clause { effect: :leave_out, circle: :everyone, ages: :under })}>
        <Icon name={icons.minus}/>"Leave people out"
      </button>
    </div>
    <small class="muted">
      "Where two rules disagree, the lower one wins. To overrule them all, click someone and invite or exclude them by name."
    </small>
  </section>
}

view Sentence(clause: Clause, name: Str, on.change: Clause) {
  <div class="sentence">
    <Part
      label="{name}: invite or leave out"
      offered={phrases.effects}
      chosen={clause.effect}
      on.pick={on.change(Clause { ..clause, effect: value })}
    />
    <Part
      label="{name}: who"
      offered={phrases.circles(wedding.family, clause.circle)}
      chosen={clause.circle}
      on.pick={on.change(Clause { ..clause, circle: value })}
      class="who"
      data-tip={
        if clause.circle == :close_family { "Your parents, grandparents, siblings and children" }
      }
    />
    if clause.circle.has_sides() {
      <Part
        label="{name}: side"
        offered={phrases.sides(wedding.family)}
        chosen={clause.side}
        on.pick={on.change(Clause { ..clause, side: value })}
      />
    }
    if clause.effect == :invite {
      <Part
        label="{name}: with whom"
        offered={phrases.reaches}
        chosen={clause.reach}
        on.pick={on.change(Clause { ..clause, reach: value })}
      />
    }
    <span class="age">
      <Part
        label="{name}: ages"
        offered={phrases.ages(clause.effect)}
        chosen={clause.ages}
        on.pick={on.change(Clause { ..clause, ages: value })}
      />
      if clause.ages != :all_ages {
        <input
          type="number"
          min="0"
          aria-label="{name}: age limit"
          value={clause.age_limit}
          on.change={on.change(Clause { ..clause, age_limit: value })}
        />
      }
    </span>
  </div>
}

view Part<T: Equal + Owned + Copy>(
  label: Str,
  offered: [Phrase<T>],
  chosen: T,
  on.pick: T,
  ...select,
) {
  <select
    aria-label={label}
    value={offered.find_where(it => it.meaning == chosen)}
    on.change={if value is some(at) { on.pick(offered[at].meaning) }}
    ...
  >
    for at, phrase in offered key at { <option value="{at}">{phrase.text}</option> }
  </select>
}

// What the clause does for the people whose invitation it settles.
fn outcome(guests: [Guest], occasion: Occasion, marked: Badges, at: Int) -> Text {
  verbs = [(Standing.invited, "invites"), (:brought, "brings along"), (:uninvited, "leaves out")]
  var parts = List<Text>()
  for (standing, verb) in verbs {
    count = marked.count((_, badge) => badge.clause == at and badge.standing == standing)
    if count > 0 { parts.push("{verb} {count}") }
  }

  if not parts.is_empty() { return words.listed(parts) }

  // A clause that settles nobody's invitation may still decide whether someone brings others.
  var without = copy occasion
  _ = without.clauses.remove(at)
  is_idle = guest_list(guests, without) == guest_list(guests, occasion)
  if is_idle { "makes no difference" } else { "changes who’s brought along" }
}
