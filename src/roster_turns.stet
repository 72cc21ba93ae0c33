// Sets a pool's turns, and finds them by their dates.
part of roster

const max_pools = 200
const max_turns_per_pool = 1_000

// Sets the drivers for `first`'s weekday from that date on, and creates the pool if it's new.
pub fn Roster.set_turn(edit self, pool: Name, first: Date, drivers: RotaNames?) {
  // It's the only turn from that date on, and no earlier one, other weekday or other pool changes.
  claim if succeeds {
    every key: TurnKey {
      if key == (pool, first.weekday(), first) {
        @turns.row(key) is some(turn)
          and if drivers is some(names) {
            turn.drivers == Rota { names, anchor: first }
          } else {
            turn.drivers is none
          }
      } else if key.0 == pool and key.1 == first.weekday() and key.2 > first {
        @turns.row(key) is none
      } else {
        identical(@turns.row(key), (old @turns).row(key))
      }
    }
  }

  claim if succeeds {
    every name: Name {
      @has_pool(name) == (name == pool or (old self).has_pool(name))
    }
  }

  claim identical(self, Roster { ..old self, pools: @pools, turns: @turns })

  if not @pools.has(pool) {
    if drivers is none { fail Rejection.pool }
    if @pools.size() >= max_pools { fail Rejection.full }
    @pools.insert(pool, Mark {})
  }

  key: TurnKey = (pool, first.weekday(), first)
  replaced = turns_from(@turns, pool, first)
  for done, later in replaced {
    invariant every other: TurnKey {
      identical(
        @turns.row(other),
        if replaced[..done].has(other) { none } else { (old @turns).row(other) },
      )
    }

    @turns.remove(later)
  }

  if @turns.count_under(pool) >= max_turns_per_pool { fail Rejection.full }
  @turns.insert(key, Turn { drivers: drivers.map(names => Rota { names, anchor: first }) })
}

// Whether the ride's pool has a turn for its weekday that began on `first`, and not after the ride.
spec fn has_begun(turns: Turns, first: Date, ride: RideId) -> Bool {
  turns.row((ride.pool, ride.date.weekday(), first)) is not none and first <= ride.date
}

// The drivers who take turns at a ride.
spec fn rota_for(turns: Turns, ride: RideId) -> Rota? {
  opaque

  // They come from the turn that began last, and before any has begun there are none.
  claim if every first: Date { not has_begun(turns, first, ride) } { result is none }
  claim every first: Date {
    if has_begun(turns, first, ride)
        and every other: Date { not has_begun(turns, other, ride) or other <= first } {
      identical(result, turns.row((ride.pool, ride.date.weekday(), first))?.drivers)
    }
  }

  entries = turns.entries()
  latest = try entries.find_last_where(
    ((key, _)) => key.0 == ride.pool and key.1 == ride.date.weekday() and key.2 <= ride.date
  )
  entries[latest].1.drivers
}

fn drivers_of(turns: Turns, ride: RideId) -> Rota? {
  claim identical(result, rota_for(turns, ride))

  (pool, weekday) = (ride.pool, ride.date.weekday())
  var begun =
    turns.all().under((pool, weekday)).through(turn_bound(pool, weekday, ride.date)).reversed()
  spec rows = begun.plan.rows
  prove every key: TurnKey {
    if rows.get(key) is not none { key.0 == pool and key.1 == weekday }
  }

  prove every first: Date {
    identical(
      rows.get((pool, weekday, first)),
      if first <= ride.date { turns.row((pool, weekday, first)) } else { none },
    )
  }

  latest = begun.next() else {
    prove every first: Date { rows.get((pool, weekday, first)) is none }
    return none
  }

  spec began = latest.key().2
  prove latest.key() == (pool, weekday, began)
  prove identical(rows.get((pool, weekday, began)), some(latest.value()))
  prove has_begun(turns, began, ride)
  prove every first: Date {
    if rows.get((pool, weekday, first)) is not none {
      (pool, weekday, first) <= (pool, weekday, began)
    }
  }

  prove every first: Date {
    if has_begun(turns, first, ride) { first <= began }
  }

  latest.value().drivers
}

// Returns the keys of the turns that a new one from `first` would replace.
fn turns_from(turns: Turns, pool: Name, first: Date) -> List<TurnKey> {
  claim every key: TurnKey {
    result.has(key)
      == (turns.row(key) is not none
        and key.0 == pool
        and key.1 == first.weekday()
        and key.2 >= first)
  }

  weekday = first.weekday()
  walk = turns.all().under((pool, weekday)).from(turn_bound(pool, weekday, first))
  spec rows = walk.plan.rows
  prove every key: TurnKey {
    if rows.get(key) is not none { key.0 == pool and key.1 == weekday }
  }

  prove every date: Date {
    identical(
      rows.get((pool, weekday, date)),
      if date >= first { turns.row((pool, weekday, date)) } else { none },
    )
  }

  keys = walk.keys()
  prove every key: TurnKey { keys.has(key) == (rows.get(key) is not none) }
  keys
}

// Where a walk over one weekday's turns begins or ends. The prover only sees how a bound compares
// with a key in a function that does nothing else.
fn turn_bound(pool: Name, weekday: Int, date: Date) -> store.Prefix<TurnKey> {
  claim every first: Date { result.covers((pool, weekday, first)) == (first == date) }
  claim every first: Date { result.follows((pool, weekday, first)) == (first < date) }

  bound: store.Prefix<TurnKey> = (pool, weekday, date)
  prove every first: Date {
    bound.covers((pool, weekday, first)) == (first == date)
      and bound.follows((pool, weekday, first)) == (first < date)
  } by {
    prove bound.covers((pool, weekday, first)) == (first == date)
    prove bound.follows((pool, weekday, first)) == (first < date)
  }

  bound
}
