// Draws people as discs, with lines between partners and from parents to their children.
import unicode
import extra/zoomable { Zoomable }
import ../rules/head_count { adult_age }
import ../rules/person { Person, PersonId }
import ../tree/badges { Badge, Badges }
import ../tree/layout { Branch, Spot, Tree, lay_out }
import ../wedding
import ./person_sheet { show_person }

const column_width = 64.0
const row_height = 80.0
const radius = 17.0
const margin = 7.0

// This is measured from the middle of a disc to the bottom of its name's first line.
const name_depth = 36.0
const line_height = 13.0
const longest_line = 9

pub view FamilyTree(host: PersonId, badges: Badges) {
  live tree = lay_out(wedding.family, host)

  <Zoomable label="{wedding.family.short_name(host)}’s family tree">
    <Drawing tree={@tree} badges={badges}/>
  </Zoomable>
}

// One person, or a couple, away from any tree.
pub view Pair(people: [PersonId], badges: Badges) {
  live spots = List.filled_by(people.size, at => Spot { id: people[at], x: F64(at), row: 0 })

  <Drawing tree={Tree { spots: Map.of(@spots, it => (it.id, it)), rows: 1 }} badges={badges}/>
}

view Drawing(tree: Tree, badges: Badges) {
  live width = (tree.columns() * column_width).ceil()

  // The rows move apart by as much as the deepest name needs.
  live extra = tree.spots.values().map(it => extra_depth(badges, it.id)).max() else 0.0
  live height = y_of(tree.rows - 1, @extra) + name_depth + @extra + 2.0

  <svg viewBox="0 0 {@width} {@height}" style.width="{@width}px" role="group">
    for at, branch in tree.branches key at {
      <Descent tree={tree} branch={branch} badges={badges} extra={@extra}/>
    }
    for spot in tree.spots.values() {
      partner = wedding.family.partner_of(spot.id) else continue
      if tree.spots.get(partner) is some(other) and other.x > spot.x {
        <line
          class="couple"
          class.parted={[spot.id, partner].any(id => badges.get(id)?.ties.has(:couple) else false)}
          x1={x_of(spot.x)}
          y1={y_of(spot.row, @extra)}
          x2={x_of(other.x)}
          y2={y_of(other.row, @extra)}
        />
      }
    }
    for spot in tree.spots.values() {
      if badges.get(spot.id) is some(badge) { <Disc spot={spot} badge={badge} extra={@extra}/> }
    }
  </svg>
}

// A couple's line starts between them. Any other parent's starts under their name.
view Descent(tree: Tree, branch: Branch, badges: Badges, extra: F64) {
  is_couple = branch.parents is [one, other] and wedding.family.partner_of(one) == other

  for parent in if is_couple { branch.parents[..1] } else { branch.parents[..] } {
    from = tree.spot(parent)
    x = x_of(if is_couple { tree.middle(branch.parents) } else { from.x })
    y = y_of(from.row, extra)
      + if is_couple { 0.0 } else { name_depth + extra_depth(badges, parent) }
    for child in branch.children {
      to = tree.spot(child)
      end = y_of(to.row, extra)
      turn = end - radius - 16.0 + 5.0 * F64(branch.lane % 3)
      <polyline points="{x},{y} {x},{turn} {x_of(to.x)},{turn} {x_of(to.x)},{end}"/>
    }
  }
}

view Disc(spot: Spot, badge: Badge, extra: F64) {
  <g
    class="person"
    data-status={badge.standing}
    transform="translate({x_of(spot.x)},{y_of(spot.row, extra)})"
    role="button"
    tabindex="0"
    on.click={show_person(spot.id)}
    on.keydown.enter.prevent={show_person(spot.id)}
    on.keydown.space.prevent={show_person(spot.id)}
    aria-label="{badge.person.name}: {badge.reason}"
    data-tip="{badge.person.name}: {badge.reason}"
  >
    if badge.is_lit { <circle class="halo" r={radius + 6.0}/> }
    <circle class="disc" r={radius}/>
    <text class="initial" y="5">{initial(badge)}</text>
    <text class="name" y={name_depth - 4.0}>
      for at, line in caption(badge.person) key at {
        if at > 0 { " " }
        <tspan x="0" dy={if at > 0 { line_height } else { 0.0 }}>
          {line}
        </tspan>
      }
    </text>
    if not badge.ties.is_empty() {
      <g class="flag" transform="translate(14,-13)"><circle r="7.5"/><text y="4">"!"</text></g>
    }
  </g>
}

fn initial(badge: Badge) -> Text {
  match badge.standing {
    :host => "♥\u{fe0e}"
    :excluded => "✕"
    else => start_of(badge.person.short_name(), 1)
  }
}

// The lines under someone's disc.
fn caption(someone: Person) -> List<Text> {
  age = if someone.age is some(years) and years < adult_age { ", {years}" } else { "" }
  name = someone.short_name()
  words = unicode.words(name)
  var lines = List<Text>()
  for at, word in words {
    piece = fit_line(word, if at == words.size - 1 { age } else { "" })
    if edit lines.last() is some(line) and line.char_count() + piece.char_count() < longest_line {
      line.add(" {piece}")
    } else {
      lines.push(piece)
    }
  }

  lines
}

fn fit_line(word: Str, age: Str) -> Text {
  // The comma and the space are narrower than letters.
  room = longest_line - age.size * 3 / 4
  if word.char_count() <= room { return word + age }
  "{start_of(word, room - 1)}…{age}"
}

// How far someone's name reaches below its first line.
fn extra_depth(badges: Badges, id: PersonId) -> F64 {
  badge = badges.get(id) else return 0.0
  F64(max(caption(badge.person).size - 1, 0)) * line_height
}

fn start_of(text: Str, length: Int) -> Text {
  var start = ""
  for letter in text.chars {
    if start.char_count() < length { start.push_char(letter) }
  }

  start
}

fn x_of(column: F64) -> F64 { ((column + 0.5) * column_width).round() }

fn y_of(row: Int, extra: F64) -> F64 { margin + radius + F64(row) * (row_height + extra) }
