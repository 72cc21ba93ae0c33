// One ride's driver, audience and call, who has had which of its notes, and so who has to be told
// what. It's saved once it has had a note, an offer, a call, a volunteer or its driver away, and
// until then is made from the roster when it's needed. Other modules can't write its fields.
import server/store
import ./names { Name }
import ./news { Standing }
import ./plan { Duty, Plan, RideId }
import ./swap { Agreed }

// A ride's notes are numbered from 1.
pub type Event =
  | note(number: Int)
  | returned(number: Int, Duty)  // Your note's ride has no driver.
  | stranded(number: Int)        // The child that your note is about has left the pool.
  | changed(Duty)                // The ride has another driver now, or none.
  | released                     // You're no longer its driver.
  | swap(number: Int)            // A swap of yours has been offered or closed.
  | cover(Cover)                 // A call for cover has been opened or closed.

// Mail holds this itself, so that someone who can no longer see the ride learns nothing newer.
pub type Cover = wanted(by: Name) | taken(by: Name) | withdrawn | lapsed

pub data Notice { to: Name, event: Event }

pub fn Cover.notices(self, people: Set<Name>) -> List<Notice> {
  claim every notice: Notice {
    result.has(notice) == (people.has(notice.to) and notice.event == :cover(self))
  }

  people.map(to => Notice { to, event: :cover(self) })
}

pub type Ride {
  pub readonly duty: Duty,
  pub readonly audience: Set<Name>,
  pub readonly substitute: Name? = none,  // Who last took the ride, in a swap or as a volunteer.
  pub readonly senders: List<Name> = [],  // The sender of each note, in order.
  pub readonly asker: Name? = none,       // Whose call for cover is open.
  // How many of the notes each person has had. Someone who leaves the audience stays in here, so
  // that if they come back they get only the notes that they missed.
  copied: Map<Name, Size> = Map(),
}
  // The driver is in the audience, and all of the audience have had every note.
  claim if @duty is :driving(driver) { @audience.has(driver) }
  claim every person in @audience { (@copied.get(person) else 0) == @senders.size }
  claim every _, count in @copied { count <= @senders.size }

pub Ride is store.Row, Equal

spec fn had(copied: Map<Name, Size>, person: Name) -> Int { copied.get(person) else 0 }

spec fn copies_in(notices: [Notice], person: Name, number: Int) -> Int {
  notices.count(notice => notice.to == person and notice.event == :note(number))
}

// **Exactly once.** A step sends one copy of each note that it counts as newly had, and no other.
// Only the audience's counts move, and none goes back, so no later step sends that note again.
spec fn copies_exactly_once(before: Ride, after: Ride, notices: [Notice]) -> Bool {
  every person: Name, number: Int {
    had(after.copied, person)
        == (if after.audience.has(person) {
          after.senders.size
        } else {
          had(before.copied, person)
        })
      and had(after.copied, person) >= had(before.copied, person)
      and copies_in(notices, person, number)
        == Int(had(before.copied, person) < number <= had(after.copied, person))
  }
}

pub fn Ride.new(plan: Plan) -> Ride {
  claim every person: Name { had(result.copied, person) == 0 }
  claim result.duty == plan.duty and result.audience == plan.audience()
  claim result.substitute is none and result.asker is none and result.senders.is_empty()

  Ride { duty: plan.duty, audience: plan.audience() }
}

pub fn Ride.standing(self) -> Standing { Standing { duty: @duty, audience: @audience } }

pub fn Ride.post(edit self, sender: Name) -> List<Notice> {
  claim @senders == old @senders + [sender]
  claim identical(self, Ride { ..old self, senders: @senders, copied: @copied })
  claim copies_exactly_once(old self, self, result)
  claim every notice in result { notice.event is not :released }

  // The note comes back to its sender exactly when nobody is driving.
  claim result.has(Notice { to: sender, event: :returned(@senders.size, @duty) })
    == (@duty is not :driving(_))

  @senders.push(sender)
  var notices = catch_up(edit @copied, @audience, @senders.size)
  if @duty.driver() is none {
    notices.push(Notice { to: sender, event: :returned(@senders.size, @duty) })
  }

  notices
}

// `id` is this ride's. Nobody is told until the ride follows its new plan.
pub fn Ride.hand_over(edit self, id: RideId, agreed: Agreed) {
  require id == agreed.terms.ride or id == agreed.terms.in_return
  claim identical(self, Ride { ..old self, substitute: @substitute })
  claim @substitute == agreed.terms.taker(id)

  @substitute = if id == agreed.terms.ride { agreed.terms.to } else { agreed.terms.from }
}

// `viewers` is everyone who may see the ride.
pub fn Ride.open_call(edit self, asker: Name, viewers: Set<Name>) -> List<Notice> {
  require @asker is none
  claim identical(self, Ride { ..old self, asker })
  claim every notice: Notice {
    result.has(notice) == (viewers.has(notice.to) and notice.event == :cover(:wanted(asker)))
  }

  @asker = asker
  Cover.wanted(asker).notices(viewers)
}

// Does nothing if no call is open. The asker is told even if they can no longer see the ride.
pub fn Ride.close_call(edit self, ending: Cover, take viewers: Set<Name>) -> List<Notice> {
  claim identical(self, Ride { ..old self, asker: none })
  claim every notice: Notice {
    result.has(notice)
      == (old @asker is some(asker)
        and (notice.to == asker or (old viewers).has(notice.to))
        and notice.event == :cover(ending))
  }

  viewers.add(@asker.take() else return [])
  ending.notices(viewers)
}

// Whether whoever may give the ride has agreed to this volunteer already: by a call, or because
// the ride is the volunteer's own to give.
pub fn Ride.is_free_for(self, volunteer: Name, organizer: Name?) -> Bool {
  @asker is not none or (@duty is :gone(_) and organizer == volunteer)
}

// Closes any call, so that it can't be answered twice. Nobody is told of the new driver until the
// ride follows its new plan.
pub fn Ride.take_over(
  edit self,
  volunteer: Name,
  organizer: Name?,
  viewers: Set<Name>,
) -> List<Notice> {
  require @is_free_for(volunteer, organizer)
  claim identical(self, Ride { ..old self, substitute: volunteer, asker: none })

  @substitute = volunteer
  @close_call(:taken(volunteer), viewers)
}

// Brings the ride into line with a plan, which may be the one that it has already. `last_heard`
// gives the duty that a person's latest CHANGED about it names.
pub fn Ride.follow(edit self, plan: Plan, last_heard: fn(Name) -> Duty?) -> List<Notice> {
  claim @duty == plan.duty and @senders == old @senders and @substitute == old @substitute
  claim @asker == old @asker
  claim every person: Name {
    @audience.has(person) == (plan.parents.has(person) or plan.duty == :driving(person))
  }

  claim copies_exactly_once(old self, self, result)

  // Whoever stops being the driver is released, and nobody else is.
  claim every person: Name {
    result.has(Notice { to: person, event: :released })
      == (old @duty == :driving(person) and @duty != :driving(person))
  }

  // No sender is left thinking that a driver has their note.
  claim if old @duty is :driving(_) and @duty is not :driving(_) {
    every index, sender in @senders {
      result.has(Notice { to: sender, event: :returned(index + 1, @duty) })
    }
  }

  // Every CHANGED names the new duty.
  claim every notice in result {
    notice.event is not :changed(_) or notice.event == :changed(@duty)
  }

  // No household is left thinking that a driver who is away or gone will come.
  claim if @duty is :away(_) | :gone(_) {
    every person: Name {
      not @audience.has(person)
        or (old @duty == @duty and (old @audience).has(person))
        or result.has(Notice { to: person, event: :changed(@duty) })
    }
  }

  // Nor is anyone who joins left with old news.
  claim every person in @audience {
    if not (old @audience).has(person) and last_heard(person) is some(heard) and heard != @duty {
      result.has(Notice { to: person, event: :changed(@duty) })
    }
  }

  audience = plan.audience()
  told = news.told_of_change(@standing(), Standing { duty: plan.duty, audience }, last_heard)
  var notices = told.map(to => Notice { to, event: :changed(plan.duty) })
  if @duty.driver() is some(former) and plan.duty.driver() != former {
    notices.push(Notice { to: former, event: :released })
    if plan.duty.driver() is none { notices.append(return_notes(@senders, plan.duty)) }
  }

  @duty = plan.duty
  @audience = audience
  notices + catch_up(edit @copied, @audience, @senders.size)
}

fn return_notes(senders: [Name], reason: Duty) -> List<Notice> {
  List.filled_by(senders.size, i => Notice { to: senders[i], event: :returned(i + 1, reason) })
}

// Returns a copy of each note for each person in the audience who hasn't had it.
fn catch_up(edit copied: Map<Name, Size>, audience: Set<Name>, note_count: Size) -> List<Notice> {
  claim every person: Name {
    had(copied, person) == if audience.has(person) { note_count } else { had(old copied, person) }
  }

  claim every person: Name, number: Int {
    copies_in(result, person, number)
      == Int(audience.has(person) and had(old copied, person) < number <= note_count)
  }

  claim every notice in result { notice.event is :note(_) }

  var copies = List<Notice>()
  for listener in audience {
    invariant every person: Name {
      had(copied, person)
        == if audience.has(person) and not _rest.has(person) {
          note_count
        } else {
          had(old copied, person)
        }
    }

    invariant every person: Name, number: Int {
      copies_in(copies, person, number) == Int(
        audience.has(person)
          and not _rest.has(person)
          and had(old copied, person) < number <= note_count
      )
    }

    copies.append(copies_for(listener, copied.get(listener) else 0, note_count))
    copied[listener] = note_count
  }

  copies
}

fn copies_for(to: Name, after: Size, through: Size) -> List<Notice> {
  require after <= through
  claim every person: Name, number: Int {
    copies_in(result, person, number) == Int(person == to and after < number <= through)
  }

  claim every notice in result { notice.event is :note(_) }

  var copies = List<Notice>()
  for index in after..through { copies.push(Notice { to, event: :note(index + 1) }) }

  copies
}
