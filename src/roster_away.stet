// Finds the rides whose turn belongs to someone who is away, so that their households can be told.
part of roster

// Returns the open rides that a change of turns or holidays may have given to someone who is away.
pub fn Roster.away_rides_since(self, before: Roster, first_open: Date) -> List<RideId> {
  var with_new_turns = Set<Name>()
  _ = @turns.all_changes(before.turns, (key, _, _) => {
    with_new_turns.add(key.0)
    true
  })

  @dates_with_anyone_away(first_open).flat_map(date => {
    is_reopened = before.holidays.has(date) and not @holidays.has(date)
    @away_rides_on(date, if is_reopened { @pool_names() } else { with_new_turns.keys() })
  })
}

// Returns every open ride whose turn belongs to someone who is away.
pub fn Roster.away_rides_from(self, first_open: Date) -> List<RideId> {
  @dates_with_anyone_away(first_open).flat_map(date => @away_rides_on(date, @pool_names()))
}

fn Roster.away_rides_on(self, date: Date, pools: [Name]) -> List<RideId> {
  pools
    .map(pool => RideId { date, pool })
    .filter(ride => @plan(ride, none).duty.holder() is some(holder) and @is_away(holder, date))
}

fn Roster.dates_with_anyone_away(self, first: Date) -> List<Date> {
  var dates = List<Date>(), next = @away.all().from(first).limit(1).keys()
  while next.first() is some((date, _)) {
    dates.push(date)
    next = @away.all().after(date).limit(1).keys()
  }

  dates
}
