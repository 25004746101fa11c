// Dividing whole jars by time worked.

// Gives out the jars one at a time, each to whoever is owed the most. So everyone gets the whole
// jars of their exact share, and the leftovers go to the largest fractions. A tie goes to whoever
// is first in the list.
pub fn by_time(jars: Size, minutes: [Size]) -> List<Size> {
  require minutes.sum() > 0

  claim result.size == minutes.size and result.sum() == jars

  // Everyone is less than one jar from their exact share.
  claim every i in 0..minutes.size {
    (result[i] * minutes.sum() - jars * minutes[i]).abs() < minutes.sum()
  }

  // Nobody gets a jar for no work, or fewer jars than someone who worked less.
  claim every i in 0..minutes.size {
    if minutes[i] == 0 { result[i] == 0 }
  }

  claim every i in 0..minutes.size {
    every j in 0..minutes.size {
      if minutes[i] > minutes[j] { result[i] >= result[j] }
    }
  }

  // What's owed is counted in parts of a jar, so that nothing is rounded.
  parts_in_a_jar: Int = minutes.sum()
  var owed: List<Int> = minutes.map(worked => Int(jars) * worked)
  var shares = List.filled(minutes.size, Size(0))
  for given in 0..jars {
    invariant shares.size == minutes.size and owed.size == minutes.size
    invariant shares.sum() == given and owed.sum() == (jars - given) * parts_in_a_jar
    invariant every i in 0..minutes.size {
      owed[i] == jars * minutes[i] - shares[i] * parts_in_a_jar and owed[i] > -parts_in_a_jar
    }

    // Whoever has been given a jar was owed the most at the time.
    invariant every i in 0..minutes.size {
      every j in 0..minutes.size {
        if shares[i] > 0 { owed[j] <= owed[i] + parts_in_a_jar }
      }
    }

    invariant every i in 0..minutes.size {
      every j in 0..minutes.size {
        if minutes[i] > minutes[j] { shares[i] >= shares[j] }
      }
    }

    next = first_largest(owed)
    shares[next] += 1
    owed[next] -= parts_in_a_jar
  }

  shares
}

fn first_largest(amounts: [Int]) -> Size {
  require amounts.size > 0
  claim result < amounts.size and every amount in amounts { amount <= amounts[result] }

  var largest: Size = 0
  for i, amount in amounts {
    if amount > amounts[largest] { largest = i }
  }

  largest
}
