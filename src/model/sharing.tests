import ./boil { Stint }
import ./samples { at, boil_of }

fn at_the_fire(person: Str, starts: Moment, length: Duration) -> Stint {
  Stint { person, kettle_id: "copper", job: :fire, starts, ends: starts + length }
}

fn jars_by_name(boil: Boil) -> List<Text> {
  shares_now(boil, at(18)).map(share => "{share.person} {share.jars}")
}

test "the kettles' jars are pooled, and a tie goes to longer work and then to an earlier start" {
  var boil = boil_of(["copper", "iron"])
  (boil.kettles[0].jars, boil.kettles[1].jars) = (1, 1)
  boil.stints = [at_the_fire("ann", at(9), 10m), at_the_fire("bo", at(10), 30m)]
  expect jars_by_name(boil) == ["bo 2", "ann 0"]

  boil.kettles[1].jars = 2
  boil.stints = [at_the_fire("ann", at(10), 30m), at_the_fire("bo", at(9), 30m)]
  expect jars_by_name(boil) == ["bo 2", "ann 1"]
}
