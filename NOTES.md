# Notes

## Rules that must always hold
1. My note reaches whoever is driving that ride and the households of the children in the car, and
   nobody else.
2. A swap changes nothing until both drivers have accepted it.
3. When I take over a ride, I get each of its standing notes exactly once.
4. Once I've handed a ride over, I'm told so, and I get no more of its notes unless my child is in
   the car.
5. If my note's ride has no driver, or loses its driver, I'm told.
6. A note that was confirmed is kept until its ride is over, even through a crash, and isn't
   delivered after that.
7. Only the organizer changes the roster, and a stranger to a pool can't see its rides or post to
   them.
8. No reply or new mail says that a ride is driven by someone who can't sign in.
9. A start with a token missing loses no note and no agreed swap, and nobody gets a note twice.
10. Once a child leaves, their absences never pass to another family's child.
11. A ride changes hands only when its taker and whoever may give it have both agreed. One call for
    cover gives it to one volunteer, however many answer at once.
12. No list or new COVER mail shows a ride to a stranger, except to tell an asker how their call ended.
13. A volunteer gets each standing note exactly once, and none before joining the audience.
14. The driver's list has each of the ride's standing notes once, word for word.
15. Reading notes changes nothing. It saves no ride, sends no mail, and doesn't alter what LISTEN sends.
16. No single request passes a seated child, or a household, to a wholly different family.
17. No request makes an open ride's latest absence note untrue of a child in its pool.
18. While I'm in a ride's audience, my latest CHANGED about it is true.

## Other rules
- NOTES gives the whole list or none of it. Someone who may see a ride but isn't in its audience gets the
  list only if they wrote, or have already been sent, every note on it, as when it has none. Otherwise they
  get `ERR audience`, which does tell them that it has a note. That goes for everyone on a holiday or a
  day with no turn.
- A note reaches the household of every child in the car, and not only of the child that it names.
- A note whose ride has no driver is returned and kept, so a driver who is found later still gets it.
- A change to the roster, or to who has a token, sends mail only about saved rides, which are those
  that have had a note, a swap offered, a call for cover, a volunteer or their driver away. Otherwise
  one TURN would send everyone a line for each week of the year.
- While a ride's driver is away, everyone in its audience has been sent `CHANGED` to say so, even if
  they joined it later, or the ride only fell to that driver later.
- Every start sends the `CHANGED` mail that open rides' audiences lack for the rule above, or for rule 18. They
  lack any only on an older build's data, or on a ride that other settings have opened again. If the driver who
  is away has no token by then, it says `gone`.
- `gone` outranks `away`, and `holiday` and `no-turn` outrank `gone`. Whoever joins a saved ride whose
  driver is gone is sent `CHANGED`. A ride's first note, offer or call doesn't send it, since nothing
  changed.
- Someone who has no token keeps their rides, their open offers and calls, and their place in a
  household, but no ACCEPT may hand them a ride. COVER mail waits in their inbox like any other.
- A pool's members are the parents of its children, whoever's week it is, the drivers who take turns
  on that weekday, and whoever took that ride in a swap or as a volunteer. They and the organizer may
  see a ride and post to it. A sender gets a copy of their own note only if they're in the audience.
- Nobody rides on a holiday or a day with no turn, so such a ride has no audience. If its driver is
  away or gone, the households still hear.
- A note about an absent child still goes to the car's driver. That child's household stops hearing
  about the ride, unless they have another child in the car.
- Weeks run from Monday to Sunday, and go on alternating through holidays.
- A TURN replaces any later ones for its pool and weekday. The first TURN creates its pool.
- A child is in one pool, on all of its days. If they move, their notes stay with the old pool's
  rides, and are reported back to their senders. Their absences go with them. If the new ride has no
  absence note about them, its driver gets one when ABSENT is sent again.
- A CHILD corrects absence notes only if the child wasn't in that pool already. A correction goes to the ride's
  audience with the child seated, so one that says they won't be riding misses their own household.
- A child who is seated under a name that isn't reserved has no absences, though any notes about an
  earlier child of that name stay on their rides. Names that left before the broker began to reserve
  them aren't reserved.
- A household none of whose parents has a token can't be changed, since HOUSEHOLD has to keep one of them
  and may name only people who have one. Its children can still move to another household, in two steps.
- Offering a swap counts as accepting it, so the other driver's acceptance completes it.
- Swaps are numbered across the school, so the gaps between your own numbers count everyone else's
  offers. That's no secret, and nor is what an offer's refusal reveals: that the other person is away,
  or who drives the ride that a trade asks for, even one that you can't see.
- A ride may be offered to anyone who has a token, and to several people at once. An offer lapses
  when one of its rides goes to someone else or is called off, and silently when one is over.
- The organizer's offer of a ride whose driver is gone lapses if that driver's token comes back, while
  the driver's own offers stand. It can't be accepted while someone else is the organizer. Like any
  offer, it can't be to its own sender.
- Nobody can take a ride on a day when they're away. A driver who is away can still offer theirs.
- An agreed swap outlasts a change of turns, and only another swap undoes it. It doesn't make a ride
  on a holiday or a day with no turn.
- A call for cover lapses when its ride goes to someone else or is called off. That includes any ACCEPT,
  even of a volunteer's offer, so `COVER taken` only follows a VOLUNTEER that takes the ride at once.
- The organizer's call about a gone driver's ride also lapses when that driver's token comes back, or at
  a start with another organizer. A new organizer gets `COVER wanted` for each call that's still open.
- A gone driver's own call stands. The organizer may withdraw it, and her ASK leaves it as theirs.
- Someone who can no longer see a ride keeps the COVER mail that they had, and isn't told how the call
  ended unless they asked. If they come to see it again while it's open, they get `COVER wanted` again.
- Taking a ride at once counts as an agreed swap, but uses no swap number and nobody's quota. Calls have
  no quota.
- A volunteer's offer lapses whenever its ride's duty changes, even from away to gone. It stands if the
  volunteer goes away or leaves the pool. One that's made to the organizer can't be accepted while someone
  else is the organizer, and volunteering again makes an offer to the new one.
- A driver's offer to someone and that person's offer to take the ride are two swaps. Neither accepts the
  other.
- A POST that repeats its ride's latest note, from the same sender and about the same child, is taken
  for a retry, and gets that note's number. A POST has no id of the client's, so a retry that follows
  another note is posted again. A doubled note is better than a lost one.
- `ERR reserved` goes by the line alone, so a stranger gets it too, whether or not there's such a child. A note
  that an older build saved with those words counts as an absence note, whoever sent it.
- A note may have the invisible marks U+200E, U+200F and U+061C, which are delivered unchanged. It may
  not have a control character, a line or paragraph separator, or anything else that changes the
  direction of text.
- Notes that were copied to someone stay in their inbox after they're released, until the ride is over.
- Mail other than a note replaces older mail of its kind about the same ride, note or swap, so there
  can be gaps in the numbers. All COVER mail is of one kind.
- If the `--over-at` time comes twice, as the clocks go back, the day's rides are over the first time.
- A ride that's over stays stored, unseen, until its date has ended in every time zone, which is at
  noon UTC the next day. So a restart with another `--zone` or `--over-at` that opens it again finds it
  whole, though a listener who was passed over its mail meanwhile needs `LISTEN 0`. Its notes and
  offers count toward the quotas until it's removed.
- The machine's clock is trusted.
- A HOLIDAY, SCHOOLDAY, AWAY or BACK is saved whole or not at all. Other writes wait for it, and one
  that's too large to save has to be sent as shorter spans (README.md has the sizes).
- There's no limit for each person on connections or on the pace of requests. The organizer can take a
  token away.
- A connection that isn't listening is closed after five idle minutes.
- The date in a TURN or a CHILD may be any, past or future.
- Other requests may be about a date up to 366 days ahead. A line may have 2,048 bytes. A note may
  have 1,000. Each person may have 50 notes on a ride, and 500 notes and 500 offers on all the
  rides that are stored. The notes that ABSENT and PRESENT leave count too, and a volunteer's offer
  counts as the volunteer's. The corrections that CHILD leaves can take the organizer over her quotas.
- There may be 200 pools of 8 children and 1,000 TURNs each, and 5,000 households of 6 parents. Up to
  12 drivers or households may take turns.
