// One ride that someone has written about: who has had which of its notes, and so who has to be
// told what. Other modules can't write its fields.
import server/store
import ./names { Name }
import ./plan { Duty, Plan, RideId }
import ./swap { Agreed }

// A ride's notes are numbered from 1.
pub type Event =
  | note(number: Int)
  | returned(number: Int, Duty)  // Your note's ride has no driver.
  | stranded(number: Int)        // The child that your note is about has left the pool.
  | changed(Duty)                // The ride has another driver now, or none.
  | released                     // You're no longer its driver.
  | swap(number: Int)            // A swap of yours has been offered or closed.

pub data Notice { to: Name, event: Event }

pub type Ride {
  pub readonly duty: Duty,
  pub readonly audience: Set<Name>,
  pub readonly substitute: Name? = none,  // Who took the ride in its latest swap.
  pub readonly senders: List<Name> = [],  // The sender of each note, in order.
  // How many of the notes each person has had. Someone who leaves the audience stays in here, so
  // that if they come back they get only the notes that they missed.
  copied: Map<Name, Size> = Map(),
}

pub Ride is store.Row, Equal

pub fn Ride.new(plan: Plan) -> Ride { Ride { duty: plan.duty, audience: plan.audience() } }

pub fn Ride.post(edit self, sender: Name) -> List<Notice> {
  @senders.push(sender)
  var notices = catch_up(edit @copied, @audience, @senders.size)
  if @duty.driver() is none {
    notices.push(Notice { to: sender, event: :returned(@senders.size, @duty) })
  }

  notices
}

// `id` is this ride's. Nobody is told until the ride follows its new plan.
pub fn Ride.hand_over(edit self, id: RideId, agreed: Agreed) {
  require id == agreed.terms.ride or id == agreed.terms.in_return

  @substitute = if id == agreed.terms.ride { agreed.terms.to } else { agreed.terms.from }
}

// Brings the ride into line with a plan, which may be the one that it has already.
pub fn Ride.follow(edit self, plan: Plan) -> List<Notice> {
  audience = plan.audience()
  var notices = List<Notice>()
  if plan.duty != @duty {
    for person in (copy @audience).union(audience) {
      notices.push(Notice { to: person, event: :changed(plan.duty) })
    }
  }

  if @duty.driver() is some(former) and plan.duty.driver() != former {
    notices.push(Notice { to: former, event: :released })
    if plan.duty.driver() is none { notices.append(return_notes(@senders, plan.duty)) }
  }

  @duty = plan.duty
  @audience = audience
  notices + catch_up(edit @copied, @audience, @senders.size)
}

fn return_notes(senders: [Name], reason: Duty) -> List<Notice> {
  List.filled_by(senders.size, i => Notice { to: senders[i], event: :returned(i + 1, reason) })
}

// Returns a copy of each note for each person in the audience who hasn't had it.
fn catch_up(edit copied: Map<Name, Size>, audience: Set<Name>, note_count: Size) -> List<Notice> {
  var copies = List<Notice>()
  for person in audience {
    for index in (copied.get(person) else 0)..note_count {
      copies.push(Notice { to: person, event: :note(index + 1) })
    }

    copied[person] = note_count
  }

  copies
}
