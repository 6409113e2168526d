# Which Cattle Ran Together

`cattle` is for a veterinarian who is far from the ranch. It reads the logs of the ear tag readers at the water
troughs, and tells you who has stopped coming, where a fence may be down, and which animals have shared company.
It hasn't been tried on a real ranch's readings.

## Running it
Build it, and ask for the report on the example:

    stet build -o tmp/cattle
    tmp/cattle report example/march.csv

The report puts what needs attention first:

    2026-03-01 to 2026-03-16: 22 animals, 5 troughs, 58 visits

    Overdue:
      Tag  Group  Last read         At     Status
      A3   G1     2026-03-12 08:15  north  overdue since 2026-03-14

    Unread, but unconfirmed:
      3 head of G4, last read 2026-03-12, silent reader at west: D1 D2 D3

    Signs of a broken fence:
      G1 (north) and G2 (creek) shared 3 visits, 2026-03-07 to 2026-03-09: CHECK FENCE

Someone should look for A3, since its group has been drinking without it. D1, D2 and D3 may be fine, since their
reader has gone quiet. The report goes on to the readers to check, the groups and their history.

**Pass today's date, as in `--to 2026-03-16`.** Without it the report can only go by the last row, so it won't
notice if every reader has died. It also gets past a row that's dated years ahead, which would make the whole
herd unconfirmed. An earlier date shows the ranch as it looked then.

The other commands give the details, and `--help` lists the options:

    tmp/cattle strays example/march.csv          # who stopped coming, now and in the past
    tmp/cattle companions C1 example/march.csv   # everyone that C1 drank with, even once
    tmp/cattle groups example/march.csv          # each group's members and history
    tmp/cattle mixing example/march.csv          # every meeting of two groups
    tmp/cattle visits --tag C1 --from 2026-03-04 --to 2026-03-06 example/march.csv

## What the answers mean
- A **visit** is a run of readings at one trough, with no pause of over 10 minutes (`--gap`). Animals in the
  same visit are in contact.
- A **group** is a mob of animals that keep sharing visits. It takes 3 days of evidence (`--confirm-days`) for
  one to form, split or merge.
- An animal that comes daily is **overdue** after 2 missed days (`--missed-days`). A day only counts as missed
  if at least half of its group drank, and the readers worked at every trough that it or its group had been using.
- An animal that usually stays away between drinks has a **habit**, and gets 2 more days for each day that it
  usually skips. So one that comes every second day is overdue after 4, unless `--missed-days` is more.
- An animal is **unconfirmed** if it has been unread for 2 whole days (`--missed-days`), but can't be called
  overdue. The reason is given, such as a silent reader, its habit, or that its group stayed away too.
- **CHECK FENCE** means that two groups met on more than one day, and had separate water at some time in the
  week before. Animals that are only going back to the mob that they were parted from don't raise it.

NOTES.md has the exact rules.

## What to give it
### The readings
Give it one or more CSV files, in any order. They may overlap, and other columns are ignored.

    time,trough,tag
    2026-03-01 06:12:40,north,982 000123456789
    2026-03-01 12:00:00,creek,

`trough` may also be called `reader`. Times are on the ranch's clock. If they carry a zone, pass the ranch's own,
as in `--utc-offset +10:00`. A row with no tag is a *heartbeat*, which shows that a reader works even when no
cattle come. Without those, an unused trough looks like a dead reader.

### The stock book
Give any command `--book FILE`, and it knows which animals were sold, died or got a new tag. The rows can be in
any order, and only a retag needs `new_tag`. This is example/book.csv:

    date,tag,event,new_tag,note
    2026-03-13,D1,sold,,
    2026-03-13,D2,sold,,
    2026-03-13,D3,sold,,
    2026-03-13,C5,sold,,mistyped
    2026-03-15,A3,died,,found in the gully
    2026-03-16,B2,retagged,B9,

With it, `tmp/cattle --book example/book.csv strays example/march.csv` finds nobody missing, and lists D1, D2,
D3 and A3 under "Sold or dead". Such an animal leaves its group on its date, and keeps its contacts. A retagged
one goes by its newest tag throughout, so B2 is B9, and you can ask for it by either.

The readers outrank the book. An entry that they contradict is set aside, and the report lists it:

    Book entries to check:
      C5 sold 2026-03-13: C5 was read 2026-03-14 07:10 at east

### The yards
Give any command `--yard TROUGH` for each trough in the yards, as in `--yard yards --yard race`. Groups that are
brought together there then raise no sign of a broken fence. A yard isn't listed as silent, and its silence only
holds back the alarm of an animal that was last read there, and so may still be in it. Put sale cattle in the
stock book, and look into any others that are listed with `silent reader at yards`.

A reading at a yard still counts as a reading and a contact, and mobs that stay yarded together merge.

## Limits
### A lost animal may not be called overdue
It's still listed as unconfirmed, so read that list too.
- If half of a mob never comes on one day, as when most of it drinks every third day, nobody in it is overdue.
- An animal that's lost in the week after its mob changes paddocks, or any time after its mob gave up one of its
  troughs, isn't overdue while the old trough is silent. Only heartbeats there mend that.
- An animal that's lost between a yard and its paddock isn't overdue while that yard is silent. Even with a
  heartbeat there, the old paddock's silent reader can excuse it if its mob goes on to a new one.
- When two mobs join, a trough that one left behind excuses only its own members. But if some of them drank at
  the new water in the week before, it doesn't seem to have been left, and excuses both mobs.
- A draft's trough excuses the whole mob if the draft drank there on a day that it also drank with the rest, or
  if it comes back or is sold before the history shows it parting. If the parts come together again at one
  part's water, the troughs that were used alongside it excuse them both.
- An animal whose group has broken up is never overdue, unless the group forms again. Even that doesn't help one
  that was still being read, on its own, after the group ended.

### An animal may be called overdue when it's fine
- It takes two skips with a group to show a habit. Until then an animal is judged as a daily drinker.
- A missed reading beside an unusual day away can raise an alarm.
- An outage doesn't restart the count of missed days, so those on both sides of it add up. An animal that skips
  5 days, and whose reader is dead on three of its drinking days in a row, is called overdue.
- A dead reader doesn't excuse an animal if neither it nor its group uses that trough, or if its group seems to
  have left it. A group that's first seen at other water after its reader died counts as having moved, and a
  week later that reader stops counting.
- An animal that's drafted into a yard whose reader is dead is called overdue, and stays under "Were overdue, and
  came back". So can one that's sent back to a dead reader after over a week in the yards.

### A broken fence may raise no sign
- A mob that gets through and keeps to itself for over a week raises none.
- An animal with no group raises none, such as a bull that's kept on his own, one that gets through and drinks
  alone for 3 days, or one on the day that it's sold or dies.
- A draft that breaks back before it has been read in its own paddock is taken to be rejoining its mob.
- Two mobs that are yarded together for 2 days, and then run together, merge with `one day only`. A mob that's
  yarded for 21 days or more has `no earlier readings`.

### A sign or a group may be false
- Mobs on an open range may happen to use different troughs for a few days, and so raise a sign. So can bought
  cattle that start at a trough which their new mob hasn't used for 3 days, and a herd whose two lots only meet
  at a trough whose reader has been dead.
- A wanderer that changes mobs during their first days can found two mobs as one group, until they split a few
  days later.

### Some mistakes in the files give no warning
- If a stray's tag is put in the book by mistake, it's shown only as sold or dead.
- A retag that's dated a day late is set aside, so `companions` leaves out the contacts under the old tag. Only
  `report` says why.
- If `--book` is given twice, only the last is used. And a book can't use a tag again on another animal.
- A file that's cut short inside its last tag makes a new animal of the stump.
- A lone `"` in another column, such as a ditto mark, swallows every row up to the next one.

### Large ranches take time and memory
The report on a year of 5,000 head (3.6 million readings) takes about two seconds. Several years with many sales
can take gigabytes: five, with half of the herd replaced each year, took 38 s and 5.7 GB.

## What's proved, and what's only tested
`stet prove` proves these for every input, on runs that finish. Indexes and arithmetic that aren't proved safe are
checked as the program runs, and a failed check stops it.

- **Nobody is forgotten.** An animal that was last read more than `--missed-days` days before the last day is
  always listed, as missing or else as sold or dead. That doesn't mean that it's ever called overdue.
- **Overdue.** An absence is overdue exactly when it has enough days on which the group drank and each of the
  animal's readers was heard from, that day and the days either side. Enough is twice its habit plus 2, or
  `--missed-days` if that's more, so two usual skips and one day between them never are. Finding the absent days,
  counting the skips and who drank, and choosing the group to judge by are only tested. So are the date, the reason
  for "unconfirmed", and the list of those that were overdue before they came back, were sold or died.
- **Habits.** An absence never shortens a habit if most of the group was unread on one of its days, or one had no
  rows. It never lengthens a habit beyond the days on which the group drank without the animal. Finding those
  days, and that habits form and wear off, are only tested.
- **Dead readers.** A day on which one of an animal's readers was silent never counts as missed. Its readers
  include the one that last read it, and each outside the yards that read it or is found to be its group's. None
  is forgotten while it's unread, or within a week of its last use. After that, one is kept until it has worked
  for 7 days, as long as water that was used alongside it is in use. They can only be put aside while the animal
  and its group are read at nothing but yards. Finding the group's troughs and which were used alongside which,
  counting the days, and that troughs are ever forgotten or put aside are only tested.
- **Drafts.** While a group is parting, the troughs found for each part are ones where its own animals were read.
  An animal that has been read since is never taken to have gone with the other part. Finding the parts, and that
  other cattle's troughs stay out of an animal's readers, are only tested.
- **Contacts.** Every reading is in a visit, and any two at one trough within the gap of each other share one.
  `--from` and `--tag` leave out only the visits that were over by then, or that the animal wasn't at. Everyone who
  shared one of the rest has a row among its companions, and the search finds nobody else. That a visit never runs
  past a longer pause, and the counts and dates, are only tested.
- **Groups.** No animal is in two groups on one day, and counting a new group from its first day never replaces
  one that an animal had. The merging step needs shared visits on at least `--confirm-days` days, counting an
  animal only from the date that it came to its group. Finding those dates, that merges happen there and nowhere
  else, founding, splitting, dropping and the history's lines are only tested.
- **Fences.** CHECK FENCE needs meetings on more than one day, and known water that was separate. Given such
  water and a last meeting on a later day than the first, it's the verdict unless a split excuses every meeting,
  or animals are found to be rejoining their mob. Rejoining replaces no other verdict. An animal is never
  rejoining once it has been read at its own water since every earlier parting, or over 14 days after both the
  last parting and its last reading at a yard. Finding the meetings, the water and who is excused is only tested,
  as is that rejoining has to cover every meeting.
- **Sales and deaths.** An animal is only treated as sold or dead by an entry for its tag, with that entry's date,
  and never if it was read later. It's in no group from that date on. Each such entry up to the last row is
  followed, or else listed. That a sound entry is never set aside, the reasons, and the groups that `mixing` goes
  by are only tested.
- **Retags.** Whatever the book says, every reading and contact is kept, under the tag that was found to be its
  animal's newest. Finding those tags is only tested, so it isn't proved that two animals are never taken for one.
- **Yards.** Naming yards changes no reading, visit or group. A visit there is never a meeting, and no yard is
  among an absent animal's readers unless it last read the animal. Finding the yards by name, that going home
  raises no sign, that every other meeting is listed, and leaving yards out of a group's water are only tested.

Reading the files and the book, the options, the readers to check and all of the printing are only tested.
`stet test --scripts` runs worked examples on both sides of each rule's limits, plain models of the rules, made-up
ranches, a simulated season and the year of 5,000 head. The tests in src/ are filed by rule, as in habit.tests
and yards.tests.
