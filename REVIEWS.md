# Reviews

## 2027-01-08, at ec4c848
One bug was found. In the cases below, THU is a Thursday to come, and Olga, the organizer, has sent
`HOUSEHOLD lee ann`, `HOUSEHOLD ray bob`, `TURN oak THU gran,ann`, `CHILD mia oak lee` and `CHILD leo oak ray`.

### Bug: someone whose token has a space can never sign in, but counts as driving
- **Input:** Start with `gran:purple cello garden gate` in `TOKENS`. Gran sends `LOGIN purple cello garden gate`.
  Ann sends `POST mia THU Cello`.
- **Right answer:** Gran signs in, or the start refuses her token as a bad setting. README.md says that `TOKENS`
  names everyone who may sign in. It advises random tokens, but rules out no character. Rule 8 in NOTES.md is
  that no reply says that a ride is driven by someone who can't sign in.
- **What it did:** It started with no word about the token. Gran got `ERR login begin with LOGIN and your token`,
  and quoting or escaping it didn't help. Ann got `OK 1 driver=gran`, and her note wasn't returned. Olga's
  `UNCOVERED THU` was `OK 0`, and her `VOLUNTEER oak THU` got `ERR unneeded`.

### For the owner to decide
Each of these was seen, and breaks no written rule, but could hurt someone.

1. **A driver's list can say that a child won't be riding when she will.** Ann sends `ABSENT mia THU`. Olga sends
   `TURN elm THU pat` and `CHILD mia elm lee`. Ann sends `PRESENT mia THU`, and Olga sends `CHILD mia oak lee`.
   CAR has Mia riding, but Gran's mail and NOTES have only `(won't be riding)`. Ann is told that both her notes
   were returned, and Gran is told nothing. Should the driver hear when a child comes back?
2. **Any member can post a note that looks like another family's ABSENT.** Bob's `POST mia THU (won't be riding)`
   gives Gran `NOTE 1 mia bob (won't be riding)`, while Mia is still riding. Only the sender's name gives it away.
3. **Someone who rejoins a ride is left with old news.** With `HOUSEHOLD lee ann,cy`, Gran swaps THU to Pat, Ann
   sends ABSENT, Pat swaps it to Zed, and Ann sends PRESENT. Ann's reply names Zed, but the last that Cy heard is
   `CHANGED driver=pat`. Likewise, someone who was out of the pool when a call closed comes back to `COVER wanted`.
4. **A TURN tells nobody about a ride that isn't saved.** After `TURN oak THU pat`, neither Gran nor Pat has mail.
5. **`--over-at 00:00` ends a day's rides as it begins,** though README.md calls the default "midnight". With it,
   the day's driver gets `ERR over` from NOTES, and nothing from `LISTEN 0`.
6. **A full quota blocks PRESENT.** After ABSENT and 49 more notes on a ride, Ann's PRESENT gets `ERR quota`.
7. **A token of three letters is accepted,** even the organizer's.
8. **One new note closes the whole list to someone outside the audience.** A driver who was away could list the
   notes until Bob posted another, and then got `ERR audience`, as did the organizer. That's the open question
   in NOTES.md.

### What else was tried, on the built program
- About 160,000 random requests on two pools, among kills and starts with other tokens and organizers. Each
  audience's mail matched NOTES, no note went astray or came twice, drivers were released and notes returned.
- Emoji, Persian, invisible and control characters, notes that look like mail, the longest notes and lines, CRLF,
  a line cut short, a line split around new mail, huge numbers, and dates from year 0 to 9999.
- Strangers, seven volunteers at once, eight posters through a kill, a listener left idle for over five minutes,
  and `--over-at` passing during an open trade. No confirmed note was lost.
- Data files cut short or removed, a folder replaced in use or reached by a link, and a second broker on it. It
  either kept everything or refused to start or save.
- 200 pools with 50 weeks of weekday rides saved. A HOUSEHOLD took 0.4 s, a holiday over them all 23 s, calling it
  off 42 s, and a start with no drivers 38 s. README.md warns of such waits. Its larger cases weren't run again.

The sweep of old rides and the changes of the clocks were only read, and not run.
