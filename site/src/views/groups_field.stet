import text_search
import widgets/combobox { MultiSelect, Option }
import ../wedding

pub view GroupsField(edit chosen: List<Text>) {
  var search = ""
  live offered = wedding.family.groups().filter(it => text_search.contains(it, @search))

  <div class="stack groups">
    <label for="groups">"Friend groups"</label>
    <MultiSelect
      id="groups"
      placeholder="Pick one, or type a new one"
      allows_custom={true}
      chosen={as_options(@chosen)}
      options={as_options(@offered)}
      on.search={@search = value}
      on.change={@chosen = value.map(it => it.value)}
    />
  </div>
}

fn as_options(names: [Text]) -> List<Option> { names.map(it => Option { value: it, label: it }) }
