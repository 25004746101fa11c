// Counting the jars, and sharing them out at dusk.
import ./boil { Boil }
import ./kettle { JarCount }
import ./refusal { Refusal }
import ./split
import ./work { Worked }

pub data Share { person: Text, minutes: Size, jars: Size }

pub fn count_jars(edit boil: Boil, kettle_id: Str, jars: JarCount?) {
  at = kettle.position(boil, kettle_id)
  if boil.kettles[at].stage is not :off(_) { fail Refusal.kettle_is_still_on }
  boil.kettles[at].jars = jars
}

pub fn jars_filled(boil: Boil) -> Size { boil.kettles.sum(it => Size(it.jars else 0)) }

// Returns what everyone would get if the jars that have been counted were shared now. Whoever has
// worked longest is first, and then whoever started first, which settles ties for a leftover jar.
pub fn shares_now(boil: Boil, now: Moment) -> List<Share> {
  workers = work.tally(boil, now).sorted_by(worker => -Int(worker.minutes))
  divide(jars_filled(boil), workers)
}

fn divide(jars: Size, workers: [Worked]) -> List<Share> {
  claim if result.any(share => share.minutes > 0) { result.sum(share => share.jars) == jars }

  minutes = workers.map(worker => worker.minutes)
  counts = if minutes.sum() > 0 {
    split.by_time(jars, minutes)
  } else {
    List.filled(workers.size, Size(0))
  }

  List.filled_by(workers.size, i => Share {
    person: workers[i].person,
    minutes: minutes[i],
    jars: counts[i],
  })
}

// Returns why the jars can't be shared out yet, or none if they can.
pub fn obstacle(boil: Boil, shares: [Share]) -> Refusal? {
  if boil.kettles.first_where(it => it.jars is none) is some(uncounted) {
    return :jars_not_counted(uncounted.id)
  }

  if shares.any(share => share.minutes > 0) { none } else { :nobody_has_worked }
}

pub fn share_out(edit boil: Boil, now: Moment) {
  claim if succeeds {
    boil.shares is some(saved) and saved.sum(share => share.jars) == jars_filled(boil)
  }

  shares = shares_now(boil, now)
  if obstacle(boil, shares) is some(refusal) { fail refusal }
  boil.shares = shares
  boil.notices.clear()
  boil.swaps.clear()
}
