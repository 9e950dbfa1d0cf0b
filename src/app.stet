// What the user has chosen to look at. It knows nothing about the screen.
import ./report { Report }
import ./stacks { Stack }

pub type App {
  // The selection is a stack and not a position, so that it stays on its fault as the ranking
  // changes. Until the user moves it, it's on whichever fault is first.
  selected: Stack? = none,
}

pub fn App.new() -> App { App {} }

// The positions in the report of the rows to list.
pub fn App.listed(self, report: Report) -> List<Size> { List.filled_by(report.rows.size, at => at) }

// Where the selected fault is in `listed`.
pub fn App.selection(self, report: Report, listed: [Size]) -> Size {
  stack = @selected else return 0
  listed.find_where(at => report.rows[at].stacks.has(stack)) else 0
}

pub fn App.select(edit self, report: Report, position: Size) {
  @selected = report.rows[position].stacks[0]
}
