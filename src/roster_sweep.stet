// Removes the holidays, days away, absences and reserved names of days that are over.
part of roster

const removals_per_change = 3_000

pub fn Roster.has_any_before(self, date: Date) -> Bool {
  @holidays.all().before(date).count() > 0
    or @away.all().before(date).count() > 0
    or @absences.all().before(date).count() > 0
    or @leavers.all_by(it => it.last_noted).before(date).count() > 0
}

pub fn Roster.remove_some_before(edit self, date: Date) {
  claim every ride: RideId, substitute: Name? {
    ride.date < date or @has_same_plan(old self, ride, substitute)
  }

  claim identical(self, Roster {
    ..old self,
    holidays: @holidays,
    away: @away,
    absences: @absences,
    leavers: @leavers,
  })

  remove_some_days(edit @holidays, date)
  remove_some_marks(edit @away, date)
  remove_some_marks(edit @absences, date)
  @remove_some_leavers(date)
}

fn Roster.remove_some_leavers(edit self, date: Date) {
  // A name stays reserved, for the same households, until its last noted ride is before that date.
  claim every name: Name {
    identical(@leavers.row(name), (old @leavers).row(name))
      or (@leavers.row(name) is none
        and (old @leavers).row(name) is some(leaver)
        and leaver.last_noted < date)
  }

  claim identical(self, Roster { ..old self, leavers: @leavers })

  expired =
    @leavers.all_by(it => it.last_noted).before(date_bound(date)).limit(removals_per_change).keys()

  for name in expired { @leavers.remove(name) }
}

fn remove_some_days(edit marks: store.Table<Date, Mark>, date: Date) {
  claim every key: Date {
    key < date or identical(marks.row(key), (old marks).row(key))
  }

  keys = marks.all().before(date_bound(date)).limit(removals_per_change).keys()
  for key in keys { marks.remove(key) }
}

fn remove_some_marks(edit marks: store.Table<(Date, Name), Mark>, date: Date) {
  claim every key: (Date, Name) {
    key.0 < date or identical(marks.row(key), (old marks).row(key))
  }

  keys = marks.all().before(day_bound(date)).limit(removals_per_change).keys()
  for key in keys { marks.remove(key) }
}

// These two are functions for the same reason as `turn_bound`.
fn date_bound(date: Date) -> store.Prefix<Date> {
  claim every key: Date { result.follows(key) == (key < date) }

  bound: store.Prefix<Date> = date
  prove every key: Date { bound.follows(key) == (key < date) } by {
    prove bound.follows(key) == (key < date)
  }

  bound
}

fn day_bound(date: Date) -> store.Prefix<(Date, Name)> {
  claim every key: (Date, Name) { result.follows(key) == (key.0 < date) }

  bound: store.Prefix<(Date, Name)> = date
  prove every key: (Date, Name) { bound.follows(key) == (key.0 < date) } by {
    prove bound.follows(key) == (key.0 < date)
  }

  bound
}
