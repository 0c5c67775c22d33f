// A tab for each occasion, with its head count.
import locale
import widgets/tabs
import ../rules/head_count { count_heads }
import ../rules/occasion { Occasion }
import ../wedding

pub view OccasionTabs(selected: Int, on.select: Int) {
  <tabs.Tabs
    id="occasions"
    class="occasions"
    aria-label="Events"
    items={wedding.occasions.map(it => it.id)}
    selected={selected}
    on.select={on.select(value)}
  >
    view label(id) {
      if wedding.occasions.first_where(it => it.id == id) is some(occasion) {
        <Summary occasion={occasion}/>
      }
    }
  </tabs.Tabs>
}

view Summary(occasion: Occasion) {
  live heads = count_heads(wedding.guests, occasion)

  <span class="title">
    <span class="name">{occasion.notice.name}</span>
    if occasion.notice.date is some(day) { <small>{locale.date(day, :month_and_day)}</small> }
  </span>
  <span class="figures">
    <strong class="total">"{@heads.total()}"</strong>
    <small class="ages">
      "{@heads.adults.with_noun("adult", "adults")}, {@heads.children.with_noun("child", "children")}"
    </small>
  </span>
  if occasion.capacity is some(capacity) { <Room taken={@heads.total()} capacity={capacity}/> }
}

view Room(taken: Int, capacity: Int) {
  <span class="room" class.over={taken > capacity}>
    <span class="bar"><span style.width="{min(100, taken * 100 / max(capacity, 1))}%"></span></span>
    <small>
      if taken > capacity {
        "{taken - capacity} too many"
      } else {
        "{capacity - taken} of {capacity} left"
      }
    </small>
  </span>
}
