// Loads a project's evidence for a report.
import sql { Row }
import time { Date }
import server/db { Tx }
import ./access { Evidence }
import ./chain { Amount }
import ./facts { Measurement, Observations }
import ./history { Reading }
import ./sites { Surveys }

data Observed is Row { subject: Text, site: Text?, observed_on: Date, value: Amount?, holds: Bool? }

// Returns those of `rows` that haven't been withdrawn. They have to be one project's.
pub fn load(edit tx: Tx, rows: sql.Rows<Evidence>) -> Surveys {
  var all = Surveys {}
  entries = tx.all<Observed>(
    "select subject, site, observed_on, value, holds from {rows} where withdrawn_at is null"
  )
  for entry in entries {
    edit found = if entry.site is some(site) {
      all.by_site.get_or_insert(site, Observations {})
    } else {
      all.project_wide
    }

    day = entry.observed_on.day_number()
    if entry.value is some(value) {
      found.measurements.get_or_insert(entry.subject, []).push(Measurement { day, value })
    } else {
      is_met = entry.holds else panic("the table requires a value or holds")
      found.checks.get_or_insert(entry.subject, []).push(Reading { day, is_met })
    }
  }

  all
}
