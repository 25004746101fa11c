// One day's boil. It's saved as one row, so each change to it is all or nothing.
import time
import /share/shift { Job }
import ./guests { GuestName }
import ./kettle { Kettle }
import ./notices { Notice }
import ./roster { Roster }
import ./sharing { Share }
import ./swapping { Swap }

pub type Title = Text
  where not it.is_blank() and it.char_count() <= 60, "Enter a name of up to 60 characters."

// Time that someone has really worked, as against a place that they've booked.
pub data Stint { person: Text, kettle_id: Text, job: Job, starts: Moment, ends: Moment }

pub data Boil {
  title: Title,
  day: time.Date,
  zone: Text,  // Every time is shown as it is at the kettles, wherever it's read.
  kettles: List<Kettle> = [],
  guests: Map<Text, GuestName> = Map(),  // by an id that no account has
  roster: Roster = Roster(),
  stints: List<Stint> = [],
  corrections: Map<Text, Int> = Map(),  // minutes that an organizer has added, by person
  swaps: List<Swap> = [],
  notices: List<Notice> = [],
  shares: List<Share>? = none,  // Once there are shares, the boil is closed.
}
