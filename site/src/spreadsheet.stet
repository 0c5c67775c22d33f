import csv
import ./rules/guests { guests_of }
import ./rules/plan { Plan }
import ./rules/verdict { is_invited }
import ./words

// The guest list as CSV, with a row for each guest and a column for each occasion.
pub fn guest_sheet(wedding: Plan) -> Text {
  (everyone, occasions) = (guests_of(wedding.family), wedding.schedule())
  var sheet = csv.Writer.for_people(',')
  headings: List<Text> = ["Name", "Who they are", "Age"]
  sheet.write_row(headings + occasions.map(it => it.notice.name))
  for guest in everyone {
    sheet.write_cell(guest.person.name)
    sheet.write_cell(words.connection(wedding.family, guest))
    sheet.write_cell(guest.person.age.map(age => "{age}") else "")
    for occasion in occasions {
      sheet.write_cell(if is_invited(everyone, occasion, guest) { "yes" } else { "no" })
    }

    sheet.end_row()
  }

  // Excel needs the byte order mark to read accents.
  "\u{feff}{sheet.take_text()}"
}
