// The table of faults.
import extra/term_ui as ui
import ./assessment { Assessment, Row, Verdict }
import ./display { fault_style, name_label, rate }

table Column | title: Str   | width: ui.Length | align: ui.Align {
  verdict    | "Fault"      | :fixed(5)        | :left
  site       | "Crashes in" | :fill            | :left
  installs   | "Installs"   | :fit             | :right
  rate       | "Rate"       | :fit             | :right
  old_rate   | "Was"        | :fit             | :right
  crashes    | "Crashes"    | :fit             | :right
  stuck      | "Stuck"      | :fit             | :right
  pattern    | "Pattern"    | :fixed(10)       | :left
}

table word(verdict: Verdict) -> Str {
  :new   => "NEW"
  :worse => "WORSE"
  :known => "known"
}

// Draws the rows at these positions in the assessment, and returns which of them is selected.
pub fn show(assessment: Assessment, positions: [Size], selected: Size) -> Size {
  var after = selected
  ui.with_size((width, _) => {
    // On a narrow screen, the room goes to the function's name.
    shown = Column.all.filter(column => width >= 76 or column is not :pattern)
    after = table_of(shown, assessment, positions, selected)
  })

  after
}

fn table_of(shown: [Column], assessment: Assessment, positions: [Size], selected: Size) -> Size {
  columns = shown.map(column => ui.TableColumn {
    title: column.title,
    width: column.width,
    align: column.align,
  })

  ui.table_list("faults", columns, positions.size, selected, (at, column_at) => {
    row = assessment.rows[positions[at]]
    column = shown[column_at]
    text = cell(assessment, row, column)
    if column is :site { return name_label(text, fault_style(row)) }
    ui.label(text, style: fault_style(row), align: column.align)
  })
}

fn cell(assessment: Assessment, row: Row, column: Column) -> Text {
  match column {
    :verdict => if row.comparison is some(comparison) { word(comparison.verdict) } else { "-" }
    :site => row.site()
    :installs => row.impact.reach.with_commas()
    :rate => if row.comparison is none {
      "-"
    } else {
      rate(row.impact.reach, assessment.hours.newer)
    }
    :old_rate => if row.comparison is some(comparison) and comparison.verdict is not :new {
      rate(comparison.older.reach, assessment.hours.older)
    } else {
      "-"
    }
    :crashes => row.impact.crashes.with_commas()
    :stuck => if row.impact.stuck == 0 { "" } else { row.impact.stuck.with_commas() }
    :pattern => if row.comparison?.is_widespread == true {
      "widespread"
    } else if row.is_repeating() {
      "repeating"
    } else {
      ""
    }
  }
}
