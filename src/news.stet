// Who is sent CHANGED, the mail that names a ride's duty. `last_heard` gives the duty that a
// person's latest CHANGED about the ride names, if they've had one.
import ./names { Name }
import ./plan { Duty }

// What CHANGED depends on, of a ride at one moment.
pub data Standing { duty: Duty, audience: read Set<Name> }

// Everyone hears of a new duty, even if it takes them out of the audience. Otherwise only those who
// join hear, if the ride needs cover or their news of it is untrue.
pub fn told_of_change(was: Standing, now: Standing, last_heard: fn(Name) -> Duty?) -> Set<Name> {
  claim every person in now.audience {
    if now.duty != was.duty
        or (not was.audience.has(person)
          and (now.duty.needs_cover() or (last_heard(person) else now.duty) != now.duty)) {
      result.has(person)
    }
  }

  if now.duty != was.duty { return (copy was.audience).union(now.audience) }
  now.audience.filter(person => {
    not was.audience.has(person)
      and (now.duty.needs_cover() or is_untrue(last_heard(person), now.duty))
  })
}

// A start tells those whose news is untrue too, but warns fewer people than joining does. It never
// repeats a warning, or every start would send mail. And it warns only of a holder who is away,
// since a ride that's saved while its driver is gone is meant to send none (NOTES.md).
pub fn told_at_start(
  now: Standing,
  is_holder_away: Bool,
  last_heard: fn(Name) -> Duty?,
) -> Set<Name> {
  now.audience.filter(person => {
    heard = last_heard(person)
    is_untrue(heard, now.duty) or (is_holder_away and heard is none)
  })
}

fn is_untrue(heard: Duty?, duty: Duty) -> Bool { heard is some(named) and named != duty }
