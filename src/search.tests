import ./drawn_labs { Kinds, Phones, Piles, drawn_lab }
import ./queue { Job }
import ./samples { at_14, jobs_for, lab_of, now }
import ./versions { Ceiling }
import ./worth { Assessment }

test "the search ranks each move as a full assessment does" (
  phones: Phones,
  waiting: Piles,
  protected: Kinds,
  past: Kinds,
) {
  jobs = waiting.flat_map(pile => pile.build())
  lab = drawn_lab(phones, jobs, protected)
  recent = past.map(kind => kind.build())

  var expected = List<(Move, Rank)>()
  for name, one in lab.phones {
    for to in one.offered {
      move = Move { name, phone: one, to }
      Assessment { obstacles, gained_jobs, losses, .. } = worth.assess(move, lab, recent, now())
      is_free = one.upgrade is none and one.bench is none
      if is_free and one.failed_upgrade != to and gained_jobs.size >= 3 {
        expected.push((move, rank(move, obstacles.are_none(), gained_jobs.size, losses)))
      }
    }
  }

  unmet = worth.unmet_jobs(lab, now()).map((_, one) => one.pool())
  expect ranked_moves(lab, unmet, recent, now()) == expected
}

// How the moves of one phone at 14 are ranked, when none of these jobs has a phone.
fn ranks(jobs: List<Job>, recent: List<Kind> = []) -> List<Rank> {
  ranked_moves(lab_of([at_14()], jobs), jobs.map(one => one.pool()), recent, now())
    .map(((_, place)) => place)
}

test "a version that too few jobs want isn't an option, though another has a pile" {
  expect ranks(jobs_for(15) + jobs_for(16, 2)).map(place => place.to.major) == [15]
}

test "a recent job is lost only by a move past its newest version" {
  up_to_15 = Kind { max_version: Ceiling { newest: Version { major: 15 } } }
  expect ranks(jobs_for(15) + jobs_for(16), [up_to_15]).map(place => place.net_loss) == [-3, -2]
}
