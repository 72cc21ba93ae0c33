# Notes

## Rules that must always hold
1. My note reaches whoever is driving that ride and the households of the children in the car, and
   nobody else.
2. A ride changes hands only when its taker and whoever may give it have both agreed, so a swap changes
   nothing until then. One call for cover gives it to one volunteer, however many answer at once.
3. When I take over a ride, by a swap or as a volunteer, I get each of its standing notes exactly once,
   and none before I'm in its audience.
4. Once I've handed a ride over, I'm told so, and I get no more of its notes unless my child is in
   the car.
5. If my note's ride has no driver, or loses its driver, I'm told.
6. A note that was confirmed is kept until its ride is over, even through a crash, and isn't
   delivered after that.
7. Only the organizer changes the roster.
8. A stranger to a pool can't see its rides or post to them. No list or new COVER mail shows them one,
   except to tell an asker how their call ended.
9. No reply or new mail says that a ride is driven by someone who can't sign in.
10. A start with a token missing loses no note and no agreed swap, and nobody gets a note twice.
11. No single request passes a seated child, or a household, to a wholly different family. Once a child
    leaves, their absences never pass to another family's child.
12. The driver's list has each of the ride's standing notes once, word for word. Reading it saves no
    ride, sends no mail, and doesn't alter what LISTEN sends.
13. No request makes an open ride's latest absence note untrue of a child in its pool.
14. While I'm in a ride's audience, my latest CHANGED about it is true.

## Other rules

### The roster
- Weeks run from Monday to Sunday, and go on alternating through holidays.
- The first TURN creates its pool. The date in a TURN or a CHILD may be any, past or future.
- `gone` outranks `away`, and `holiday` and `no-turn` outrank `gone`.
- Nobody rides on a holiday or a day with no turn, so such a ride has no audience. If its driver is
  away or gone, the households still hear.
- A child is in one pool, on all of its days. If they move and the new ride has no absence note about
  them, its driver gets one when ABSENT is sent again.
- A CHILD corrects absence notes only if the child wasn't in that pool already. A correction goes to the
  audience with the child seated, so one that says they won't be riding misses their own household.
- A child who is seated under a name that isn't reserved has no absences, though any notes about an
  earlier child of that name stay on their rides.
- Someone who has no token keeps their open offers and calls and their place in a household, and COVER
  mail waits in their inbox. No ACCEPT may hand them a ride.
- HOUSEHOLD may name only people who have a token, so a household none of whose parents has one can't be
  changed. Its children can still move to another household, in two steps.

### Notes and mail
- A sender gets a copy of their own note only if they're in the audience. A copy stays in its inbox
  until the ride is over, even once its reader is released.
- A note that's returned is kept too, so a driver who is found later still gets it.
- A POST that repeats its ride's latest note, from the same sender and about the same child, is taken
  for a retry, and gets that note's number.
- A note may have the invisible marks U+200E, U+200F and U+061C, which are delivered unchanged. It may
  not have a control character, a line or paragraph separator, or anything else that changes the
  direction of text.
- `ERR reserved` goes by the line alone, so a stranger gets it too, whether or not there's such a child.
- NOTES gives the whole list or none of it. So one new note closes it to someone outside the audience,
  and their `ERR audience` does tell them that there is one.
- While a ride's driver is away, everyone in its audience has been sent `CHANGED` to say so, even if
  they joined it later, or the ride only fell to that driver later. If its driver is gone, a ride's first
  note, offer or call sends none, since nothing changed.
- Every start sends the `CHANGED` mail that open rides' audiences lack for the rule above, or for rule 14.
  They lack any only on an older build's data, or on a ride that other settings have opened again. If the
  driver who is away has no token by then, it says `gone`.
- Mail other than a note replaces older mail of its kind about the same ride, note or swap, so there
  can be gaps in the numbers. All COVER mail is of one kind.

### Swaps and cover
- A ride may be offered to anyone else who has a token, and to several people at once. Offering a swap
  counts as accepting it, so the other driver's acceptance completes it.
- A driver's offer to someone and that person's offer to take the ride are two swaps. Neither accepts the
  other.
- Nobody can take a ride on a day when they're away. A driver who is away can still offer theirs.
- An agreed swap outlasts a change of turns, and only another swap undoes it. So a ride that was swapped
  and then swapped back ignores a new TURN too. A swap doesn't make a ride on a holiday or a day with no
  turn. Taking a ride at once, as a volunteer, counts as an agreed swap.
- An offer or a call lapses when one of its rides goes to someone else or is called off, and silently when
  one is over. Any ACCEPT does that to a call, so `COVER taken` only follows a VOLUNTEER that takes the
  ride at once. The rest depends on whose it is:

  | | When the driver goes away, or their token goes or comes back | At a start with another organizer |
  |-|-|-|
  | A driver's own offer or call | It stands | It stands |
  | The organizer's, for a driver who is gone | It lapses when the token comes back | A call lapses. An offer can't be accepted while someone else is the organizer |
  | A volunteer's offer | It lapses at any change of duty, even from away to gone | One to the former organizer can't be accepted meanwhile, and volunteering again makes an offer to the new one |

  A volunteer's offer stands if the volunteer goes away or leaves the pool.
- The organizer may withdraw a gone driver's own call, and her ASK leaves it as theirs.
- Whoever comes to see a ride while its call is open gets `COVER wanted`, even a new organizer or someone
  who had it before. Someone who can no longer see it keeps the COVER mail that they had, and isn't told
  how the call ended unless they asked.
- Swaps are numbered across the school, so the gaps between your own numbers count everyone else's
  offers. An offer's refusal can reveal that the other person is away, or who drives the ride that a
  trade asks for, even one that you can't see.

### Time and limits
- If the `--over-at` time comes twice, as the clocks go back, the day's rides are over the first time.
- A ride that's over stays stored, unseen, until its date has ended in every time zone, which is at
  noon UTC the next day. So a restart with another `--zone` or `--over-at` that opens it again finds it
  whole, though a listener who was passed over its mail meanwhile needs `LISTEN 0`.
- Requests other than TURN and CHILD may be about a date up to 366 days ahead. A line may have 2,048 bytes,
  and a note 1,000.
- Each person may have 50 notes on a ride, and 500 notes and 500 offers on all the rides that are stored,
  even those that are over. The notes that ABSENT and PRESENT leave count too, so a full quota refuses
  them. A volunteer's offer counts as the volunteer's. Calls have no quota, and taking a ride at once uses
  none, nor a swap number.
- There may be 200 pools of 8 children and 1,000 TURNs each, and 5,000 households of 6 parents. Up to
  12 drivers or households may take turns.
- A HOLIDAY, SCHOOLDAY, AWAY or BACK is saved whole or not at all.
- A connection that isn't listening is closed after five idle minutes.

### Data that an older build saved
- A note with the words that ABSENT or PRESENT leaves counts as an absence note, whoever sent it.
- Names that left before the broker began to reserve them aren't reserved.
