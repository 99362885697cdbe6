// A book's rulings as a file, for the typesetter or a translator's own tools.
import csv
import error
import server/backend { Request, Router, User }
import server/sheets
import server/verbs { Verbs }
import ../share/term_names
import ./glossary
import ./state { database }

pub fn add_routes(edit router: Router) {
  router.read("GET /books/:book_id/glossary.csv", (user: User, request: Request, book_id: Str) => {
    database.read(request, db => {
      entries = glossary.list(user, db, book_id) catch _ { fail error.not_found() }
      sheets.download("glossary.csv", sheet_of(entries))
    })
  })
}

fn sheet_of(entries: [glossary.Entry]) -> csv.Writer {
  var sheet = csv.Writer.for_people(',', [:words, :words, :words, :words, :words])
  sheet.write_row(["Term", "Arabic", "Guidance", "Shares its word with", "Extra forms"])
  for entry in entries.sorted_by(it => term_names.key(it.name)) {
    if entry.wording.is_empty() { continue }
    extra_forms = entry.extra_forms.join("\n")
    sheet.write_row([entry.name, entry.wording, entry.guidance, entry.shares_with, extra_forms])
  }

  sheet
}
