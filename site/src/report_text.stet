// Puts an entry's time and note into words, wherever a correction is shown.
import locale
import ../../share/preparation { Report }

// `finished` is its time, as that screen writes times.
pub fn with_note(report: Report, finished: Str) -> Text {
  if report.note.is_blank() { return "{finished}, with no note" }
  "{finished}, with the note “{report.note}”"
}

pub fn in_full(report: Report) -> Text { with_note(report, locale.date_time(report.finished_at)) }
