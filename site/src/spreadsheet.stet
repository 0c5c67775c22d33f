import csv
import ./cards { card_for }
import ./rules/guest_link
import ./rules/guests { guests_of }
import ./rules/invitation { Audience, emails_for }
import ./rules/plan { Plan }
import ./rules/sending { status_of }
import ./rules/verdict { is_invited }
import ./words

// The guest list as CSV, with a row for each guest and a column for each occasion.
pub fn guest_sheet(wedding: Plan) -> Text {
  (everyone, occasions) = (guests_of(wedding.family), wedding.schedule())
  var sheet = csv.Writer.for_people(',')
  headings: List<Text> = ["Name", "Who they are", "Age"]
  sheet.write_row(headings + occasions.map(it => it.notice.name))
  for guest in everyone {
    sheet.write_cell(guest.person.name)
    sheet.write_cell(words.connection(wedding.family, guest))
    sheet.write_cell(guest.person.age.map(age => "{age}") else "")
    for occasion in occasions {
      sheet.write_cell(if is_invited(everyone, occasion, guest) { "yes" } else { "no" })
    }

    sheet.end_row()
  }

  for_excel(sheet.take_text())
}

// A CSV for a mail merge, with a row for each of these audiences that has a card. `page` is this
// page's address.
pub fn link_sheet(wedding: Plan, audiences: [Audience], page: Str) -> Text {
  (everyone, occasions) = (guests_of(wedding.family), wedding.schedule())
  var sheet = csv.Writer.for_people(',')
  sheet.write_row(["To", "Email", "Status", "Link"])
  for audience in audiences {
    status = status_of(wedding, everyone, audience) else continue
    shown = card_for(wedding, everyone, occasions, audience, status)
    sheet.write_cell(words.listed(shown.addressees))
    sheet.write_cell(emails_for(everyone, occasions, audience).join(","))
    sheet.write_cell(status.label)
    sheet.write_cell("{page}#{guest_link.to_fragment(shown)}")
    sheet.end_row()
  }

  for_excel(sheet.take_text())
}

// Excel needs the byte order mark to read accents.
fn for_excel(sheet: Str) -> Text { "\u{feff}{sheet}" }
