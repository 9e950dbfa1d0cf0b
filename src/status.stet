// What the task that reads the feed hands to the screen.
import ./assessment { MinHours, Assessment }
import ./calendar { Choice }
import ./feed { Trouble }
import ./survey { Survey }

// What the user asked to watch.
pub data Release {
  source: Text,
  older: Text,
  newer: Text,
  min_hours: MinHours,
  first_window: Choice = :usual,
}

// An assessment, and the survey that it was counted from.
pub data Figures { survey: Frozen<Survey>, assessment: Frozen<Assessment> }

pub data Status {
  // This is none until the whole feed has been read, since a fault would look new if the older
  // version's reports were still to come.
  figures: Figures? = none,
  trouble: Trouble = Trouble {},
  other_versions: List<Text> = [],
  last_data: Moment? = none,
}
