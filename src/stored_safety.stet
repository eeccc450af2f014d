// What it means for an upgrade to be safe in the stored lab. This says of the tables what
// `safety.is_safe` says of a `Lab`, and `State.obstacles` proves that the two agree.
import ./matching { Pool, Requirement }
import ./safety { Move, is_a_hope, leaves, skips, stands_in }
import ./state { State }

// The move leaves another phone for every stored job and protected kind that it affects.
pub spec fn is_safe(state: State, move: Move, now: Moment) -> Bool {
  move.to > move.phone.specs.version
    and move.phone.offered.has(move.to)
    and every id: Text {
      if state.jobs.row(id) is some(job) and job.barred() != move.name {
        (not leaves(move, job.conditions.kind)
            or has_stand_in(state, move.name, job.requirement(), now))
          and (not skips(move, job.conditions.kind) or has_hope(state, move.name, job.pool(), now))
      }
    }
    and every name: Text {
      if state.protected.row(name) is some(kind) and leaves(move, kind) {
        has_stand_in(state, move.name, kind.requirement(), now)
      }
    }
}

spec fn has_stand_in(state: State, besides: Str, wanted: Requirement, now: Moment) -> Bool {
  any name: Text {
    name != besides
      and state.phones.row(name) is some(other)
      and stands_in(name, other, wanted, now)
  }
}

spec fn has_hope(state: State, besides: Str, pool: Pool, now: Moment) -> Bool {
  any name: Text {
    name != besides
      and pool.barred != name
      and state.phones.row(name) is some(other)
      and is_a_hope(other, pool.kind, state.protected.all().to_map(), now)
  }
}
