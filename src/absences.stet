// The times at which a peer is due to be offline.

// Includes `from`, and doesn't include `until`.
pub data Absence { from: Duration, until: Duration } where from < until

pub spec fn covers(absences: [Absence], at: Duration) -> Bool {
  any absence in absences { absence.from <= at < absence.until }
}

// Puts them in order, and joins those that touch or overlap.
pub fn merge(absences: [Absence]) -> List<Absence> {
  claim every at: Duration { covers(result, at) == covers(absences, at) }
  claim every i in 1..result.size { result[i - 1].until < result[i].from }

  in_order = absences.sorted_by(each => each.from)
  var merged = List<Absence>()
  for done, absence in in_order {
    invariant every at: Duration { covers(merged, at) == covers(in_order[..done], at) }

    if edit merged.last() is some(last) and absence.from <= last.until {
      last.until = max(last.until, absence.until)
    } else {
      merged.push(absence)
    }
  }

  merged
}

test "absences that touch or overlap become one, in whatever order they come" {
  given = [(9, 12), (2, 3), (1, 5), (5, 6), (7, 10)].map(((from, until)) => Absence {
    from: from * 1s,
    until: until * 1s,
  })

  expect merge(given) == [Absence { from: 1s, until: 6s }, Absence { from: 7s, until: 12s }]
}
