// A stretch of work at one kettle. The page names a shift by its value, so a screen that's out of
// date can't book one whose time has moved.

pub table Job | doing: Str {
  stirring    | "Stirring"
  fire        | "Tending the fire"
  filling     | "Filling jars"
}

// It runs up to `ends`, and doesn't include that moment.
pub data Shift { kettle_id: Text, job: Job, starts: Moment, ends: Moment }

// The least time between one person's stirring turns.
pub const rest = 15m

// How long before a shift its people may take the paddle or check in.
pub const head_start = 10m
