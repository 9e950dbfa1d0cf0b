// What the words on the screen mean.
import extra/term_ui as ui
import extra/tui { Style }
import ./assessment { many_installs }
import ./similarity { threshold }
import ./tally { startup_seconds }

const terms: List<(Text, Text)> = [
  ("Installs", "Installations that crashed. Each counts once, however often it did."),
  ("Rate, Was", "Installations for each 10,000 hours of use, in the new and the old version."),
  ("NEW", "No stack in the old version is {threshold}% similar or more."),
  (
    "WORSE",
    "An old fault on {many_installs} installations or more, at twice its old rate or more, and by more than chance.",
  ),
  ("widespread", "{many_installs} installations or more, and a rate of at least 1."),
  ("repeating", "Fewer installations than that, with 3 crashes each or more on average."),
  (
    "Stuck",
    "Installations that crashed more than once within {startup_seconds} seconds of a launch.",
  ),
  ("HOLD", "A fault, or all crashes together, is widespread and NEW or WORSE."),
  ("Arrows", "Up and Down choose a fault or scroll. Left and Right choose a list."),
  ("t", "Shows the chosen fault's trend, with its latest row on top."),
  ("g", "In the trend, puts 6 periods in a row, then 24, then 1."),
  ("w", "Shows the whole feed, or the window from the release."),
  ("[ and ]", "Add the period before the window, and drop its first."),
]

pub fn show() {
  for (term, meaning) in terms {
    ui.row(() => {
      ui.label(term, style: Style { bold: true }, width: :fixed(12))
      ui.text(meaning, width: :fill)
    })
  }
}
