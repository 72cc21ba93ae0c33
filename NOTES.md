# Notes

## Open questions
- **Whose households hear about a ride?** SPEC.md says "that ride's driver and households". Here a
  ride is one pool's car on one date, so a note reaches the household of every child in that car,
  and not only the household of the child that it names.
- **Is a note kept if its ride has no driver?** Here it's reported to its sender and kept, so that a
  driver who is found later still gets it.
- **Does offering a swap count as accepting it?** Here it does, so the other driver's acceptance
  completes it.

## Rules that must always hold
1. My note reaches whoever is driving that ride and the households of the children in the car, and
   nobody else.
2. A swap changes nothing until both drivers have accepted it.
3. When I take over a ride, I get each of its standing notes exactly once.
4. Once I've handed a ride over, I'm told so, and I get no more of its notes unless my child is in
   the car.
5. If my note's ride has no driver, or loses its driver, I'm told.
6. A note that was confirmed is kept until its ride is over, even through a crash, and isn't
   delivered after that.
7. Only the organizer changes the roster, and a stranger to a pool can't see its rides or post to
   them.

## Other rules
- A change to the roster sends mail only about rides that have had a note, a swap offered or their
  driver away. Otherwise one TURN would send everyone a line for each week of the year.
