// The warnings about a doubtful fit, which the list, the advice, the sheet and the log all give.
import ../rules/doubts { Doubt, doubts_about }
import ../rules/notes { Notes }
import ../rules/unit { Unit }

pub view Caveats(unit: Unit, notes: Notes, lead: Str = "In doubt") {
  for reason in doubts_about(unit, notes).map(describe) {
    <small class="caveat">"{lead}: {reason}"</small>
  }
}

fn describe(doubt: Doubt) -> Text {
  match doubt {
    :no_record(test) => "no record for {test.label.lower_ascii()}"
    :missed_fossils(record) =>
      "its fossils may have been missed, so look for {record.text().lower_ascii()}"
  }
}
