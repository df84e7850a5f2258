// The chart as a spreadsheet, with a line for each site in each step.
import csv
import ../rules/sites { Entry }
import ../wording { finding_text, role_text }
import ./bands { Band }

pub fn worksheet(bands: [Band]) -> Text {
  var sheet = csv.Writer.for_people(',')
  sheet.write_row(["Step", "Site", "Places", "Rows"])
  for band in bands {
    if band.subject is not :step(_) {
      sheet.write_row([band.subject.title(), "", "{band.to}", ""])
      continue
    }

    for piece in band.pieces {
      rows = piece.entries.map(entry => describe(entry)).join(" | ")
      sheet.write_row([band.subject.title(), band.name_of(piece), "{piece.places()}", rows])
    }
  }

  // Excel needs this mark to read the file as UTF-8.
  "\u{feff}{sheet.take_text()}"
}

fn describe(entry: Entry) -> Text {
  text = "{entry.row.id} {entry.row.title()}: {finding_text(entry.row)}"
  if entry.role == :counts {
    text
  } else {
    "{text} ({role_text(entry.row, entry.role).lower_ascii()})"
  }
}
