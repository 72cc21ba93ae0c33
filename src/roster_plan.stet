// Works out who drives a ride, and who is in the car.
part of roster

// Who drives. `substitute` is whoever took the ride in its latest swap.
pub spec fn Roster.duty(self, ride: RideId, substitute: Name?) -> Duty {
  if @holidays.row(ride.date) is not none { return :holiday }
  rota = rota_for(@turns, ride) else return :no_turn
  holder = substitute else rota.name_on(ride.date)
  if @people.row(holder) is none { return :gone(holder) }
  if @away.row((ride.date, holder)) is none { :driving(holder) } else { :away(holder) }
}

// Whether the child is in the car, if it goes.
spec fn Roster.is_riding(self, child: Name, ride: RideId) -> Bool {
  @children.row(child)?.pool == ride.pool and @absences.row((ride.date, child)) is none
}

// Whether the person is in the household that has the child that week.
spec fn Roster.is_with(self, child: Name, person: Name, date: Date) -> Bool {
  @children.row(child) is some(seat)
    and @households.row(seat.households.name_on(date)) is some(household)
    and household.parents.has(person)
}

spec fn Roster.has_rider(self, person: Name, ride: RideId) -> Bool {
  any child: Name {
    @is_riding(child, ride) and @is_with(child, person, ride.date)
  }
}

// Whether the person is driving, or has a child in the car.
pub spec fn Roster.hears(self, person: Name, ride: RideId, substitute: Name?) -> Bool {
  duty = @duty(ride, substitute)
  duty == :driving(person) or (duty.holder() is not none and @has_rider(person, ride))
}

pub spec fn Roster.has_same_plan(self, before: Roster, ride: RideId, substitute: Name?) -> Bool {
  @duty(ride, substitute) == before.duty(ride, substitute) and every person: Name {
    @hears(person, ride, substitute) == before.hears(person, ride, substitute)
  }
}

pub proof fn only_pools_have_rides(roster: Roster, ride: RideId, substitute: Name?) {
  claim if roster.is_valid() and roster.duty(ride, substitute).holder() is not none {
    roster.has_pool(ride.pool)
  }
}

pub fn Roster.plan(self, ride: RideId, substitute: Name?) -> Plan {
  claim result.duty == @duty(ride, substitute)
  claim every child: Name {
    result.riders.has(child) == (result.duty.holder() is not none and @is_riding(child, ride))
  }

  claim every person: Name {
    result.parents.has(person) == (result.duty.holder() is not none and @has_rider(person, ride))
  }

  // Nobody is named to drive who can't sign in, or on a day when they're away or there's no school.
  claim if result.duty is :driving(driver) {
    @people.row(driver) is not none
      and @away.row((ride.date, driver)) is none
      and @holidays.row(ride.date) is none
  }

  if @holidays.has(ride.date) { return Plan { duty: :holiday } }
  drivers = drivers_of(@turns, ride) else return Plan { duty: :no_turn }
  holder = substitute else drivers.name_on(ride.date)
  var plan = Plan { duty: @duty_of(holder, ride.date) }
  for (name, child) in @children_in(ride.pool) {
    if @is_absent(name, ride.date) { continue }
    plan.riders.push(name)
    plan.parents.extend(@parents_in(child.households.name_on(ride.date)))
  }

  prove every person: Name {
    plan.parents.has(person) == any child in plan.riders { @is_with(child, person, ride.date) }
  }

  prove every child: Name { plan.riders.has(child) == @is_riding(child, ride) }
  plan
}

fn Roster.duty_of(self, holder: Name, date: Date) -> Duty {
  if not @has_token(holder) { return :gone(holder) }
  if @is_away(holder, date) { :away(holder) } else { :driving(holder) }
}
