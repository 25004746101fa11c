// One day's boil. It's saved as one row, so each change to it is all or nothing.
import time
import ./kettle { Kettle }
import ./roster { Roster }

pub type Title = Text
  where not it.is_blank() and it.char_count() <= 60, "Enter a name of up to 60 characters."

pub data Boil {
  title: Title,
  day: time.Date,
  zone: Text,  // Every time is shown as it is at the kettles, wherever it's read.
  kettles: List<Kettle> = [],
  roster: Roster = Roster(),
}
