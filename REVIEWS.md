# Reviews

## 2027-01-08, at ec4c848
One bug was found. In the cases below, THU is a Thursday to come, and Olga, the organizer, has sent
`HOUSEHOLD lee ann`, `HOUSEHOLD ray bob`, `TURN oak THU gran,ann`, `CHILD mia oak lee` and `CHILD leo oak ray`.

### Bug: someone whose token has a space can never sign in, but counts as driving
- **Input:** Start with `gran:purple cello garden gate` in `TOKENS`. Gran sends `LOGIN purple cello garden gate`.
  Ann sends `POST mia THU Cello`.
- **Right answer:** Gran signs in, or the start refuses her token as a bad setting. README.md says that `TOKENS`
  names everyone who may sign in. It advises random tokens, but rules out no character. Rule 8 in NOTES.md is
  that no reply says that a ride is driven by someone who can't sign in.
- **What it did:** It started with no word about the token. Gran got `ERR login begin with LOGIN and your token`,
  and quoting or escaping it didn't help. Ann got `OK 1 driver=gran`, and her note wasn't returned. Olga's
  `UNCOVERED THU` was `OK 0`, and her `VOLUNTEER oak THU` got `ERR unneeded`.

### For the owner to decide
Each of these was seen, and breaks no written rule, but could hurt someone.

1. **A driver's list can say that a child won't be riding when she will.** Ann sends `ABSENT mia THU`. Olga sends
   `TURN elm THU pat` and `CHILD mia elm lee`. Ann sends `PRESENT mia THU`, and Olga sends `CHILD mia oak lee`.
   CAR has Mia riding, but Gran's mail and NOTES have only `(won't be riding)`. Ann is told that both her notes
   were returned, and Gran is told nothing. Should the driver hear when a child comes back?
2. **Any member can post a note that looks like another family's ABSENT.** Bob's `POST mia THU (won't be riding)`
   gives Gran `NOTE 1 mia bob (won't be riding)`, while Mia is still riding. Only the sender's name gives it away.
3. **Someone who rejoins a ride is left with old news.** With `HOUSEHOLD lee ann,cy`, Gran swaps THU to Pat, Ann
   sends ABSENT, Pat swaps it to Zed, and Ann sends PRESENT. Ann's reply names Zed, but the last that Cy heard is
   `CHANGED driver=pat`. Likewise, someone who was out of the pool when a call closed comes back to `COVER wanted`.
4. **A TURN tells nobody about a ride that isn't saved.** After `TURN oak THU pat`, neither Gran nor Pat has mail.
5. **`--over-at 00:00` ends a day's rides as it begins,** though README.md calls the default "midnight". With it,
   the day's driver gets `ERR over` from NOTES, and nothing from `LISTEN 0`.
6. **A full quota blocks PRESENT.** After ABSENT and 49 more notes on a ride, Ann's PRESENT gets `ERR quota`.
7. **A token of three letters is accepted,** even the organizer's.
8. **One new note closes the whole list to someone outside the audience.** A driver who was away could list the
   notes until Bob posted another, and then got `ERR audience`, as did the organizer. That's the open question
   in NOTES.md.

### What else was tried, on the built program
- About 160,000 random requests on two pools, among kills and starts with other tokens and organizers. Each
  audience's mail matched NOTES, no note went astray or came twice, drivers were released and notes returned.
- Emoji, Persian, invisible and control characters, notes that look like mail, the longest notes and lines, CRLF,
  a line cut short, a line split around new mail, huge numbers, and dates from year 0 to 9999.
- Strangers, seven volunteers at once, eight posters through a kill, a listener left idle for over five minutes,
  and `--over-at` passing during an open trade. No confirmed note was lost.
- Data files cut short or removed, a folder replaced in use or reached by a link, and a second broker on it. It
  either kept everything or refused to start or save.
- 200 pools with 50 weeks of weekday rides saved. A HOUSEHOLD took 0.4 s, a holiday over them all 23 s, calling it
  off 42 s, and a start with no drivers 38 s. README.md warns of such waits. Its larger cases weren't run again.

The sweep of old rides and the changes of the clocks were only read, and not run.

## 2027-01-08, a second review, at 9f0a906
This one looked where the first didn't: the passing of time, upgrades, failing writes and a whole school at once.
It found one small bug, which needs data from the first build. The cases begin as the first review's do.

### Bug: after an upgrade, a ride's households may never hear that its driver is away
- **Input:** On the build at f8579a4, Pat sends `AWAY THU`, and Olga sends `TURN oak THU pat`. Stop it, and start
  today's build on the same data. Ann sends `POST mia THU Cello`, Pat sends `AWAY THU` again, and Bob sends `LISTEN 0`.
- **Right answer:** Bob has `CHANGED no-driver=away:pat`, as he does if every step is on today's build. NOTES.md says
  that while a ride's driver is away, everyone in its audience has been sent that, even if the ride only fell to that
  driver later. It makes no exception for older data.
- **What it did:** Bob's only mail was Ann's note, though his `RIDE leo THU` said `no-driver=away:pat`, and UNCOVERED
  listed the ride. Data from 1bf5672 and bc6a009 had the warning.

### For the owner to decide
Each of these was seen, and breaks no written rule, but could hurt someone.

1. **Someone who has left the pool can go on driving its children.** Gran swaps THU to Bob. Olga sends `LEAVE leo`
   and `TURN oak THU ann`. Bob still drives, and reads Ann's new notes. Olga's SWAP, ASK and VOLUNTEER are all refused,
   so she can't give the ride to anyone else without a restart that takes his token away. A ride that was swapped and
   then swapped back also ignores a new TURN. Should the organizer be able to undo a swap?
2. **Seating a second Mia silently unseats the first.** Ann sends `ABSENT mia THU`. Olga sends `HOUSEHOLD fox cy`,
   `TURN elm THU pat` and `CHILD mia elm fox`, and gets `OK`. Ann's Mia is now in no car, and Cy's is left out of THU's
   for Ann's absence. Neither driver nor Cy is told. Likewise, `HOUSEHOLD lee cy` for a second Lee family sends Cy the
   first one's notes. Should a name that's in use be refused to a wholly different family?
3. **A clock that runs ahead erases more than README.md says.** After a start dated seven weeks ahead, and then a right
   one, the holidays, AWAYs and absences of those weeks had gone, as well as the notes and swaps. So a holiday had a
   driver, and so did a ride whose driver was away. Gran and Ann had traded two rides, and Gran now drove both.
4. **Restoring a copy of the data makes a listener miss notes.** Copy the folder, and let Gran get Ann's note as mail 1.
   Restore the copy, and let Ann post `Inhaler in her bag`. She gets `OK 1 driver=gran`, but that's mail 1 again, so
   Gran's `LISTEN 1` gets `OK` and nothing else. README.md doesn't say that everyone then needs `LISTEN 0`.
5. **Changing a TURN brings back rides that had been ended.** Olga ends the year with `TURN oak THU+154 -`, and later
   sends `TURN oak THU+7 ann,pat`. She gets a plain `OK`, and Pat now drives on THU+168, and on through the summer.
6. **The date in a CHILD can be mistaken for a starting date,** which is what it is in a TURN. With one household it
   means nothing, but it's accepted: `CHILD mia elm lee THU+70` moves Mia at once, and THU's driver isn't told.
7. **Only about 3,000 people can have tokens,** though NOTES.md allows 5,000 households, and 200 full pools with two
   parents to a child need 3,200. Linux limits `TOKENS` to 128 KB. With names of 10 letters and tokens of 32, the broker
   started with 2,900 people, and with 3,000 it couldn't be run (`Argument list too long`).
8. **A name that left under an older build can mislead a driver.** On 1bf5672, Bob sends ABSENT for Leo, and Olga sends
   `LEAVE leo`. After the upgrade she can seat another family's Leo, who is riding while NOTES says that he won't be.
9. **Guessing tokens isn't slowed behind a tunnel on the same machine,** and README.md advises a tunnel. 3,000 wrong
   ones were answered in 1.5 s. That matters only for short tokens (the first review's item 7).

### What else was tried, on the built program
The date was moved for the broker's process alone.
- About 108,000 random requests against a new model, in seven time zones, over months of dates, with kills, sweeps, and
  other tokens and organizers. Every reply matched, each note came once, and no mail was about a ride that was over.
- Running through midnight and `--over-at` as the clocks change, in New York, Santiago, Nuuk and Havana, and through a
  leap day and a day in 2040. A sweep of half a trade left the other half, and its open listener, as they were.
- Sweeping a ride with 28,900 notes freed the quotas in 15 s, and no pair of posts took over 0.2 s meanwhile. Rides that
  weren't over kept their notes through kills in a sweep of about 18,000 others.
- Data from three older builds kept its notes, swaps and mail. Each older build then refused the newer data.
- With writes failing, it said `ERR unsaved`, sent no mail for them, and carried on once they worked. A SIGTERM during a
  large SCHOOLDAY got the same reply, and saved none of it.
- 2,400 people on 4,800 listening connections, with notes on 20,000 rides. Each got theirs once. A post took 2 ms and an
  offer 36 ms, and a read was answered at once during a 6 s holiday.
- Clients that close their sending side early, with whole and partial lines, and odd values of `--over-at`.

Power cuts, running out of memory, `STET_TAKE_OVER` and the backup tool weren't tried.
