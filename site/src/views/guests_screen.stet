// A table of every guest against every occasion.
import avatar { Avatar }
import browser
import fields
import icons { Icon }
import extra/data_table { DataTable }
import ../rules/newcomer { Newcomer }
import ../rules/person { PersonId }
import ../spreadsheet { guest_sheet }
import ../wedding
import ../words
import ./choice_menu { ChoiceMenu }
import ./friends_form { FriendsDialog }
import ./person_form { open_newcomer_form }
import ./person_sheet { show_person }

data Row { id: Int, name: Text, connection: Text, age: Int? }

Row is fields.Fields

pub view GuestsScreen() {
  var is_pasting = false
  live rows = wedding.guests.map(it => Row {
    id: Int(it.person.id),
    name: it.person.name,
    connection: words.connection(wedding.family, it),
    age: it.person.age,
  })

  live table = data_table.table(@rows, row => "{row.id}", columns())

  <header class="row">
    <hgroup>
      <h2>{wedding.guests.size.with_noun("guest", "guests")}</h2>
      <p>"Every invitation, with its reason. Click one to overrule it."</p>
    </hgroup>
    <button
      class="ghost end"
      on.click={Files.download(File([guest_sheet(wedding.plan)], "guests.csv"))}
    >
      <Icon name={icons.download}/>"Download CSV"
    </button>
    <button on.click={@is_pasting = true}>
      <Icon name={icons.clipboard_paste}/>"Paste friends"
    </button>
    <button class="primary" on.click={open_newcomer_form(Newcomer {})}>
      <Icon name={icons.plus}/>"Add someone"
    </button>
  </header>
  <section class="panel">
    <DataTable table={@table} label="Guests" empty="There are no guests yet.">
      view cell(row, field) {
        match field {
          "name" => <button
            class="plain row guest"
            aria-label={row.name}
            on.click={show_person(PersonId(row.id))}
          >
            <Avatar name={row.name}/><b>{row.name}</b>
          </button>
          "connection" | "age" => "{@table.cell_text(row, field)}"
          else => <OccasionCell id={PersonId(row.id)} occasion_id={field.to_int()}/>
        }
      }
    </DataTable>
  </section>
  if @is_pasting { <FriendsDialog on.close={@is_pasting = false}/> }
}

fn columns() -> List<data_table.Column> {
  about: List<data_table.Column> = [
    data_table.column("name", "Name"),
    data_table.column("connection", "Who they are", filter: true),
    data_table.column("age", "Age"),
  ]
  about + wedding.occasions.map(it => data_table.column("{it.id}", it.notice.name, has_data: false))
}

view OccasionCell(id: PersonId, occasion_id: Int?) {
  guest = wedding.guests.first_where(it => it.person.id == id) else return
  occasion = wedding.occasions.first_where(it => it.id == occasion_id) else return

  <ChoiceMenu guest={guest} occasion={occasion}/>
}
