// The one thing to know about a kettle, which is shown in huge type.
import ../share/shift { Shift }
import ./model/boil { Boil }
import ./model/gaps
import ./model/kettle { Kettle }
import ./wording { Words }

pub type Mood = calm | wanting | pressing

// `lead` comes before the headline, in smaller type. `turn` is the open one that it's about.
pub data Outlook { lead: Text, headline: Text, mood: Mood, turn: Shift? = none }

pub fn of(boil: Boil, kettle: Kettle, words: Words, now: Moment) -> Outlook {
  if kettle.ends <= now {
    return Outlook {
      lead: "Due off at {words.time(kettle.ends)}",
      headline: "Is it thick?",
      mood: :wanting,
    }
  }

  gap = gaps.next(boil.roster.places, kettle.id, now)
    else return Outlook { lead: "Every turn is taken", headline: "All covered", mood: :calm }
  has_begun = gap.first.starts <= now
  opening = if has_begun { "Now to " } else { "{words.short_time(gap.first.starts)}–" }
  Outlook {
    lead: "Needs a stirrer",
    headline: "{opening}{words.short_time(gap.ends)}",
    mood: if has_begun { :pressing } else { :wanting },
    turn: gap.first,
  }
}
