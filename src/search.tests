import ./drawn_labs { Kinds, Phones, Piles, drawn_lab }
import ./samples { now }
import ./worth { Assessment }

test "the search ranks each move as a full assessment does" (
  phones: Phones,
  waiting: Piles,
  protected: Kinds,
  past: Kinds,
) {
  jobs = waiting.flat_map(pile => pile.build())
  lab = drawn_lab(phones, jobs, protected)
  recent = past.map(kind => kind.build())

  var expected = List<(Move, Rank)>()
  for name, one in lab.phones {
    for to in one.offered {
      move = Move { name, phone: one, to }
      Assessment { obstacles, gained_jobs, losses, .. } = worth.assess(move, lab, recent, now())
      is_free = one.upgrade is none and one.bench is none
      if is_free and one.failed_upgrade != to and gained_jobs.size >= 3 {
        expected.push((move, rank(move, obstacles.are_none(), gained_jobs.size, losses)))
      }
    }
  }

  unmet = worth.unmet_jobs(lab, now()).map((_, one) => one.pool())
  expect ranked_moves(lab, unmet, recent, now()) == expected
}
