// A made-up boil that's well under way, for an organizer to try things on.
import server/backend { Staff, Tx, User }
import ../share/shift { Job }
import ./boils
import ./model/attendance
import ./model/boil { Boil }
import ./model/guests { GuestName }
import ./model/kettle { KettleName, Plan }
import ./model/layout { is_laid_out }
import ./model/paddle
import ./state { State }

// The names are for each place in order, with commas between. A blank leaves a place open.
data SampleKettle {
  name: KettleName,
  began_ago: Duration,
  stirrers: Text,
  tenders: Text,
  fillers: Text,
}

// Ruth fills at one kettle and then stirs at the other, so extending Old Copper gives her a clash.
const kettles: List<SampleKettle> = [
  SampleKettle {
    name: "Old Copper",
    began_ago: 140m,
    stirrers: "Mabel,Amos,Priya,Mabel,Walt,Amos,Priya,Mabel,Walt,Amos,,,Priya,Walt,,Mabel,,",
    tenders: "Eli,Dot,Eli,Dot,Eli,,Dot,,Dot",
    fillers: "Ruth,Dot",
  },
  SampleKettle {
    name: "Big Iron",
    began_ago: 60m,
    stirrers: "June,Otis,Ruth,June,Otis,Hana,Ruth,June,Otis,Hana,June,Otis,,,Hana,,,Ruth",
    tenders: "Silas,Hana,Silas,,Silas,Eli",
    fillers: "June",
  },
]

export mutation load(staff: Staff, edit db: State, edit tx: Tx, zone: Text) {
  now = tx.now.round_down(1m)
  var boil = Boil { title: "Sample boil on the green", day: boils.today_in(zone, now), zone }
  for sample in kettles {
    invariant is_laid_out(boil)

    id = tx.new_id()
    add_kettle(edit boil, id, sample, now) catch _ { panic("the sample keeps the rules") }
  }

  boils.begin(edit db, User.of_staff(staff), tx.new_id(), boil)
}

fn add_kettle(edit boil: Boil, id: Str, sample: SampleKettle, now: Moment) {
  claim if is_laid_out(old boil) { is_laid_out(boil) }

  plan = Plan {
    name: sample.name,
    hours: 6,
    turn_minutes: 20,
    fire_cap: 2,
    filling_minutes: 60,
    filling_cap: 4,
  }

  kettle.add(edit boil, id, plan, now.round_down(20m) - sample.began_ago, now)
  fill(edit boil, id, :stirring, sample.stirrers, now)
  fill(edit boil, id, :fire, sample.tenders, now)
  fill(edit boil, id, :filling, sample.fillers, now)
}

// Books the people, and has each turn up a little late for any shift that has begun.
fn fill(edit boil: Boil, kettle_id: Str, job: Job, names: Str, now: Moment) {
  claim if is_laid_out(old boil) { is_laid_out(boil) }

  shifts = boil.roster.places
    .map(place => place.shift)
    .filter(it => it.kettle_id == kettle_id and it.job == job)
  for i, written in names.split(',').list() {
    invariant if is_laid_out(old boil) { is_laid_out(boil) }

    name = GuestName.of(written) else continue
    (person, shift) = ("guest-{name}", shifts[i])
    boil.guests[person] = name
    boil.roster.book(person, shift)
    if now < shift.starts { continue }
    arrives = min(shift.starts + 1m * (i % 3), now)
    if job is :stirring {
      paddle.hand_over(edit boil, person, shift, arrives)
    } else {
      attendance.check_in(edit boil, person, shift, arrives)
    }
  }
}
