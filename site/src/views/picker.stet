// A form's menu of people or of events, which it knows by their ids.

pub data Option { key id: Int, label: Text }

// `lost_name` is given once another tab has removed or renamed what's chosen. The menu then keeps
// that name, and never turns to whatever has the id now.
pub view Picker(
  label: Str,
  none_label: Str,
  options: [Option],
  chosen: Int?,
  lost_name: Text?,
  on.choose: Int?,
) {
  <label>
    {label}
    <select
      value={if lost_name is none { chosen.map(id => "{id}") else "" } else { "lost" }}
      on.change={on.choose(value.to_int())}
    >
      if lost_name is some(name) {
        <option value="lost" disabled>"{name} (removed or renamed)"</option>
      }
      <option value="">{none_label}</option>
      for each in options { <option value="{each.id}">{each.label}</option> }
    </select>
  </label>
}
