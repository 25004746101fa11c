// Counting the jars, and sharing them out at dusk.
import ./attendance
import ./boil { Boil }
import ./kettle { JarCount }
import ./layout { is_laid_out }
import ./refusal { Refusal }
import ./split
import ./timing
import ./work { Worked }

pub data Share { person: Text, minutes: Size, jars: Size }

pub fn count_jars(edit boil: Boil, kettle_id: Str, jars: JarCount?) {
  at = kettle.position(boil, kettle_id)
  if boil.kettles[at].stage is not :off(_) { fail Refusal.kettle_is_still_on }
  boil.kettles[at].jars = jars
}

pub fn jars_filled(boil: Boil) -> Size { boil.kettles.sum(it => Size(it.jars else 0)) }

// Returns what everyone would get if the jars that have been counted were shared now. Whoever has
// worked longest is first, and then whoever started first, which settles ties for a leftover jar.
pub fn shares_now(boil: Boil, now: Moment) -> List<Share> {
  // This is what's shown during the day, so it keeps the same rules as what's saved at dusk.
  claim is_for(result, work.tally(boil, now))
  claim if result.any(share => share.minutes > 0) { is_fair(result, jars_filled(boil)) }

  workers = work.tally(boil, now).sorted_by(worker => -Int(worker.minutes))
  divide(jars_filled(boil), workers)
}

fn divide(jars: Size, workers: [Worked]) -> List<Share> {
  claim if result.any(share => share.minutes > 0) { result.sum(share => share.jars) == jars }
  claim result.map(share => Worked { person: share.person, minutes: share.minutes }) == workers
  claim if result.any(share => share.minutes > 0) { is_fair(result, jars) }

  minutes = workers.map(worker => worker.minutes)
  counts = if minutes.sum() > 0 {
    split.by_time(jars, minutes)
  } else {
    List.filled(workers.size, Size(0))
  }

  List.filled_by(workers.size, i => Share {
    person: workers[i].person,
    minutes: minutes[i],
    jars: counts[i],
  })
}

// Returns why the jars can't be shared out yet, or none if they can.
pub fn obstacle(boil: Boil, shares: [Share]) -> Refusal? {
  if boil.kettles.first_where(it => it.jars is none) is some(uncounted) {
    return :jars_not_counted(uncounted.id)
  }

  if shares.any(share => share.minutes > 0) { none } else { :nobody_has_worked }
}

// This ends every filling and everyone's time for good, so that reopening the boil moves no jars.
pub fn share_out(edit boil: Boil, now: Moment) {
  claim if succeeds {
    boil.shares is some(saved) and saved.sum(share => share.jars) == jars_filled(boil)
  }

  // Everyone who has worked gets one share, and it's the fair one for their own minutes.
  claim if succeeds {
    boil.shares is some(saved)
      and is_for(saved, work.tally(old boil, now))
      and is_fair(saved, jars_filled(boil))
  }

  // It's refused only if a kettle hasn't been counted, or nobody has worked.
  claim succeeds
    == ((old boil).kettles.all(it => it.jars is not none)
      and work.tally(old boil, now).any(it => it.minutes > 0))
  claim boil.kettles == (old boil).kettles

  // The harm: anyone's minutes moving afterwards, however long it is before the boil is reopened.
  claim if succeeds { work.has_stopped_at((old boil).stints, now, boil.stints) }
  claim identical(boil.corrections, (old boil).corrections)

  // The rest is for the proofs of `State.rules`.
  claim if succeeds { boil.stints.all(stint => stint.ends <= now) }
  claim if succeeds {
    layout.has_ended_fillings((old boil).roster.shifts(), boil.roster.shifts(), now)
  }

  claim if is_laid_out(old boil) { is_laid_out(boil) }

  shares = shares_now(boil, now)
  if obstacle(boil, shares) is some(refusal) { fail refusal }
  boil.shares = shares
  boil.notices.clear()
  boil.swaps.clear()
  attendance.cut_short(edit boil, now, _ => true)
  _ = timing.close_shifts(edit boil.roster, now, shift => shift.job is :filling)
  proof layout.shared_out(old boil, boil, now)
  proof work.stopped((old boil).stints, now, boil.stints)
}

// There's one share for each worker, under their own name and with their own minutes.
spec fn is_for(shares: [Share], workers: [Worked]) -> Bool {
  is_permutation(
    shares.map(share => Worked { person: share.person, minutes: share.minutes }),
    workers,
  )
}

// Each share is less than one jar from exact. Nobody gets a jar for no work, or fewer than someone
// who worked less.
spec fn is_fair(shares: [Share], jars: Int) -> Bool {
  total = shares.sum(share => share.minutes)
  every share in shares {
    (share.jars * total - jars * share.minutes).abs() < total
      and (share.minutes > 0 or share.jars == 0)
      and every other in shares {
        if share.minutes > other.minutes { share.jars >= other.jars }
      }
  }
}
