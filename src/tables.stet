// What the reports' tables have in common.
import unicode { Align }
import ./seconds { Seconds }

pub fn delay_cell(delay: Seconds?, missing: Str = "-") -> Text {
  if delay is some(seconds) { "{seconds}" } else { missing }
}

// Lines up a table whose first column has names, and whose others have numbers.
pub fn number_table(rows: [List<Text>]) -> Text {
  alignments = List.filled_by(rows[0].size, at => if at == 0 { Align.left } else { Align.right })
  unicode.format_table(rows, alignments)
}
