// The chart as a spreadsheet, with a line for each site in each step.
import csv
import ../rules/sites { Entry }
import ../wording { entry_text, record_text }
import ./bands { Band }

pub fn worksheet(bands: [Band]) -> Text {
  var sheet = csv.Writer.for_people(',')
  sheet.write_row(["Step", "Site", "Places", "Rows"])
  for band in bands {
    if band.subject == :surveyed {
      for entry in records_in_no_step(band, bands) {
        sheet.write_row(["As promised", entry.row.name, "0", describe(entry)])
      }
    }

    if band.subject is not :step(_) {
      sheet.write_row([band.subject.title(), "", "{band.to}", ""])
      continue
    }

    for piece in band.pieces {
      rows = piece.entries.map(entry => describe(entry)).join(" | ")
      sheet.write_row([band.subject.title(), band.name_of(piece), "{piece.places()}", rows])
    }
  }

  // Excel needs this mark to read the file as UTF-8.
  "\u{feff}{sheet.take_text()}"
}

// A site that's just as promised is behind no step, but a record may be what makes it so.
fn records_in_no_step(surveyed: Band, bands: [Band]) -> List<Entry> {
  steps = bands.filter(band => band.subject is :step(_))
  listed = Set.of(steps.flat_map(band => entries_of(band)).map(entry => entry.row.id))
  entries_of(surveyed)
    .filter(entry => entry.row.record is not none and not listed.has(entry.row.id))
}

fn entries_of(band: Band) -> List<Entry> { band.pieces.flat_map(piece => piece.entries) }

fn describe(entry: Entry) -> Text {
  if record_text(entry.row) is some(record) {
    "{entry_text(entry)} [{record}]"
  } else {
    entry_text(entry)
  }
}
