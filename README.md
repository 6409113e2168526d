# Which Cattle Ran Together

`cattle` reads the logs of the ear tag readers at a ranch's water troughs. It works out which animals
run together, when groups split or mixed, where a fence may be down, and who has stopped coming.

## Running it
Build it with `stet build -o tmp/cattle`, and try it on the example:

    tmp/cattle report example/march.csv          # what needs attention, then the groups
    tmp/cattle groups example/march.csv          # each group's members and history
    tmp/cattle companions C1 example/march.csv   # everyone that C1 drank with, even once
    tmp/cattle strays example/march.csv          # who stopped coming, now and in the past
    tmp/cattle mixing example/march.csv          # every meeting of two groups
    tmp/cattle visits --tag C1 --from 2026-03-04 --to 2026-03-06 example/march.csv

The report begins:

    2026-03-01 to 2026-03-16: 22 animals, 5 troughs, 58 visits

    Overdue:
      Tag  Group  Last read         At     Status
      A3   G1     2026-03-12 08:15  north  overdue since 2026-03-14

    Unread, but unconfirmed:
      3 head of G4, last read 2026-03-12, silent reader at west: D1 D2 D3

    Signs of a broken fence:
      G1 (north) and G2 (creek) shared 3 visits, 2026-03-07 to 2026-03-09: CHECK FENCE

`--to DATE` shows the ranch as it looked on that day, and `--help` lists the other options. The exit
code is 0, or 2 for bad input or options, or 3 if the output couldn't be written, or 141 if its pipe was
closed. A year of 5,000 head (3.6 million readings) takes about a second. Several years with many sales can
take gigabytes: five, with half of the herd replaced each year, took 38 s and 5.7 GB.

**Pass today's date as `--to`.** The report then counts each reader's silence up to today, so it lists
the readers even when all of them have died. Otherwise it can only go by the last row, as everything else
does. `--to` also gets past a row that's dated years ahead, which would make the whole herd unconfirmed.

## The readings
Give it one or more CSV files, in any order. They may overlap, and other columns are ignored.

    time,trough,tag
    2026-03-01 06:12:40,north,982 000123456789
    2026-03-01 12:00:00,creek,

`trough` may also be called `reader`. Times are on the ranch's clock. If they carry a zone, pass the
ranch's own, as in `--utc-offset +10:00`. A row with no tag is a *heartbeat*, which shows that a reader
works even when no cattle come. Without those, an unused trough looks like a dead reader.

Two kinds of damage give no warning. A file that's cut short inside its last tag makes a new animal of the stump.
And a lone `"` in another column, such as a ditto mark, swallows every row up to the next one.

## The stock book
Give any command `--book FILE`, and it knows which animals were sold, died or got a new tag. This is
example/book.csv. Its rows can be in any order, other columns are ignored, and only a retag needs `new_tag`.

    date,tag,event,new_tag,note
    2026-03-13,D1,sold,,
    2026-03-13,D2,sold,,
    2026-03-13,D3,sold,,
    2026-03-13,C5,sold,,mistyped
    2026-03-15,A3,died,,found in the gully
    2026-03-16,B2,retagged,B9,

With it nobody is missing, and `tmp/cattle --book example/book.csv strays example/march.csv` ends:

    Sold or dead:
      Tag  Group  Last read         At     Status
      D2   G4     2026-03-12 07:37  west   sold 2026-03-13
      D3   G4     2026-03-12 07:40  west   sold 2026-03-13
      D1   G4     2026-03-12 07:40  west   sold 2026-03-13
      A3   G1     2026-03-12 08:15  north  died 2026-03-15, overdue since 2026-03-14

The report has the sales and the death in its history, and points out the mistake:

    Book entries to check:
      C5 sold 2026-03-13: C5 was read 2026-03-14 07:10 at east

- An animal that's **sold** or has **died** leaves its group on that date, and the rest are judged without
  it. Its contacts stay, including that day's. Only the days before its date can have made it overdue.
- One that's **retagged** may be read by either tag on that date. Every answer is as if it had always worn
  its newest tag, so B2 is B9 throughout. `companions` and `--tag` take any of its tags.
- **The readers outrank the book.** An entry is set aside, and listed in the report, if its tag was read
  after its date, or its new tag before it, or if neither its tag nor an earlier one was read at all.
  Readings after `--to` set nothing aside, and entries dated after the last row are left out.
- The run is refused, with the book's line, for a missing column, a bad date, an unknown event, an empty tag,
  a retag with no new tag or a new tag on another event. So it is for a tag that's twice in one column, a
  loop of retags, or an entry dated before its tag was fitted. So a tag can't be used again on another animal.
- If `--book` is given twice, only the last is used. A retag that's dated a day late is set aside, so
  `companions` leaves out the contacts under the old tag, and only `report` says why.

## The yards
Give any command `--yard TROUGH` for each trough in the yards, as in `--yard yards --yard race`. Upper and
lower case differ. A name that no row has changes nothing, so you can pass the same ones every week.

- A visit at a yard isn't a meeting of two groups, so `mixing` and the signs of a broken fence leave it out.
  Nor is a yard part of a group's water.
- "Readers to check" doesn't list a yard as silent.
- Having been through a yard doesn't make it one of an animal's or a group's troughs, so its silence doesn't
  hold back their alarms.
- **An animal that was last read at a yard may still be in it.** So for that animal alone the yard's reader
  does have to work, and while it's silent the animal is unconfirmed, with `silent reader at yards`. Put sale
  cattle in the stock book, and look into any others that are listed that way.

In every other way a reading at a yard counts. The animal was read that day, `visits` and `companions` list its
contacts, and mobs that stay yarded together merge.

## How it decides
- A **visit** is a run of readings at one trough, with no pause of over 10 minutes (`--gap`). Animals
  in the same visit are in **contact**.
- A **group** forms, splits or merges on 3 days of evidence (`--confirm-days`).
- A **fence** is suspected when two groups meet on more than one day, and had separate water at some
  time in the week before.
- An animal is **rejoining its mob** at a meeting if it was parted from any animal of the other group, and hasn't
  been read at its own group's water, as the mixing shows it, since they were apart. That lasts for 14 days after
  the parting was confirmed, or after its last reading at a yard if that's later. If at every meeting all the
  animals of one side are rejoining, `mixing` says `only animals rejoining their mob` in place of CHECK FENCE,
  and the report leaves it out.
- An animal has **missed** a day when it was unread all day, at least half of its group drank, and the
  readers worked at every trough that it or its group had been using.
- Once a group has **parted**, because animals split off, moved or left, one part's drinking since they were
  apart doesn't make a trough the other part's. It still excuses an animal that has been unread ever since,
  which may have gone with either.
- A **skip** is the number of days on which at least half of its group drank without it, between one day
  that it was read and the next, whether or not a reader was silent. Its **habit** is the middle value
  of its last three skips before an absence. Where it has fewer, the rest are 0.
- A day is **hidden** if it has no rows at all, or if less than half of the animal's group drank, whether
  or not its readers worked. A skip with a hidden day in it never counts as less than the habit that the
  animal had before it. So neither rain nor an outage shortens a habit, or gives a daily drinker one.
- It's **overdue** after twice its habit plus 2 missed days, or after `--missed-days` if that's more.
  That's 2 days for a daily drinker, and 4 for one that comes every second day.
- If an animal's group has ended, as it can in a long outage, and over half of those that were in it when the
  animal was last read form a new group, it's judged by that one from its first day. The Group column still
  shows the old one.
- Until it's overdue, once it has been unread for 2 whole days (`--missed-days`), it's **unconfirmed**, with the
  reason. A silent reader comes first. Otherwise, if only its habit keeps it from being overdue, the
  reason is `usually skips 1 day`, or however many it does.

The alarm has limits:
- A missed reading beside an unusual day away can still raise one.
- It takes two skips with a group to show a habit. Until then an animal is judged as a daily drinker.
- Only the readers that an animal or its group uses can excuse it. An animal that's drinking at any
  other dead reader is still called overdue. So is one at a dead reader that its group seems to have left.
- A group that's first seen at other water after its reader died counts as having moved. A week later that
  reader stops counting.
- Troughs that a mob left behind excuse only its own members. But if some of it drank at the new water in
  the week before, it doesn't seem to have left them, and they excuse the mob that it joins too.
- A draft's trough is the whole mob's if the draft drank there on a day that it also drank with the rest, or
  if it comes back or is sold before the history shows it parting. If the parts come together again at one
  part's water, the troughs that were used alongside it excuse them both.
- An animal that's lost in the week after its mob changes paddocks, or any time after its mob gave up one of its
  troughs, isn't overdue while the old trough is silent. Only heartbeats there mend that.
- If half of a mob never comes on one day, as when most of it drinks every third day, nobody in it is overdue.
- An outage doesn't restart the count of missed days, so those on both sides of it add up. An animal that
  skips 5 days, and whose reader is dead on three of its drinking days in a row, is called overdue.
- An animal that goes missing between a yard and its paddock is shown, but isn't overdue while that yard is
  silent. A heartbeat there isn't always enough: if its mob goes on to a new paddock, the old paddock's silent
  reader can excuse it too.
- An animal that's drafted into a yard whose reader is dead is called overdue, and stays under "Were overdue, and
  came back". So can one that's sent back to a dead reader after over a week in the yards.
- An animal whose group has broken up is shown, and is never overdue unless the group forms again. Even that
  doesn't help one that was still being read, on its own, after the group ended.
- If a stray's tag is put in the book by mistake, no reading contradicts it. It's shown only as sold or dead.

So has the sign of a broken fence:
- A mob that gets through a fence and keeps to itself for over a week raises no sign.
- An animal with no group raises none, such as a bull that's kept on his own, or one that gets through and
  drinks alone for 3 days. Nor does one on the day that it's sold or dies, since it's then in no group.
- Two mobs that are yarded together for 2 days, and then run together, merge with `one day only`. A mob that's
  yarded for 21 days or more has `no earlier readings`.
- A draft that breaks back before it has been read in its own paddock is taken to be rejoining its mob.
- An open range raises more false signs, since mobs there may happen to use different troughs for a few
  days. So can bought cattle that start at a trough which their new mob hasn't used for 3 days, and a herd
  whose two lots only meet at a trough whose reader has been dead.

And the groups have one: a wanderer that changes mobs during their first days can found two mobs as one
group, until they split a few days later.

NOTES.md has the finer rules.

## What's proved, and what's tested
These are proved for every input, and each says where its proof stops. For all of them, reading the files and
the book, and printing the answers, are only tested.
- **One group on any day.** No animal is in two groups on one day. Counting a new group from its first day
  never replaces a group that an animal already had. That each day's groups agree with the history's lines is
  only tested.
- **Merges.** The merging step only combines two groups, or an animal and a group, that shared visits on
  at least `--confirm-days` days, and never fewer than two. An animal counts for its group only from the
  date that it came to it. Finding those dates, that groups are combined nowhere else, and that merges do
  happen are only tested.
- **Contacts.** Every reading is in a visit, and any two at one trough within the gap of each other are
  in the same one. `--from` and `--tag` leave out only the visits that were over by then, or that the
  animal wasn't at. Everyone who shared one of the rest has a row among its companions, and the search for
  them finds nobody else. That a visit never runs past a longer pause, and the counts and dates, are only
  tested.
- **Nobody is forgotten.** An animal that was last read more than `--missed-days` days before the last
  day is on the list of strays, whatever its group and the readers did. If it's treated as sold or dead, it's
  listed as that, and not as missing. Being listed doesn't mean that it's ever called overdue.
- **Overdue.** An absence is called overdue exactly when it has enough days on which the group drank and
  each of the animal's readers was heard from, that day and the days either side. Enough is twice the
  habit plus 2, or `--missed-days` if that's more. Two usual skips and one day between them are never
  enough. A habit is the middle one of three skips, and half of the rest of a group is enough to have
  drunk. Finding the absent days, counting the skips and who drank, and choosing the group to judge by
  are only tested. So are the date in "overdue since", the reason for "unconfirmed", and the list of those
  that were overdue before they came back, were sold or died.
- **Habits.** An absence never shortens an animal's habit if most of its group was unread on one of its days,
  or if one had no rows. It never lengthens the habit to more than the days on which the group drank without
  the animal. Finding those days, and that habits form and wear off, are only tested.
- **Dead readers.** A day on which one of an animal's readers was silent never counts as missed. These parts of
  choosing its readers are proved:
  - The reader that last read it always counts.
  - Each trough that it's read at, or that's found to be its group's, is added, unless it's a yard. None is
    forgotten while the animal is unread.
  - A trough is kept for a week after its last use. After that it's kept until its reader has worked for 7
    days, as long as water that was used alongside it is still in use.
  - While its group is parting, the troughs found for each part are ones where that part's animals were read. An
    animal that has been read since the parting is never taken to have gone with the other part.
  - Its troughs can be put aside only while it and its group are being read at nothing but yards. A dead reader
    in its paddock then doesn't excuse it.

  Finding the group's troughs, which were used alongside which, counting the days, that troughs are forgotten at
  all, and that it takes over a week in the yards to put them aside are only tested. So are finding the
  partings and their parts, and that a trough of the other part's, or one that another mob left behind, stays out
  of an animal's readers.
- **Fences.** CHECK FENCE needs meetings on more than one day, and two groups whose known water was
  separate. Given such water and a last meeting on a later day than the first, it's always the verdict,
  unless a split excuses every meeting, or it's only animals rejoining their mob. That takes the place of no
  other verdict. An animal is only found to be rejoining if it hasn't been read at its own water since an earlier
  parting, and never over 14 days after both the last parting and its last reading at a yard. Finding the
  meetings, the water of the week before and the animals that a split excuses are only tested. So are that the
  parting was from the other group, that every meeting is checked, and that anyone is found to be rejoining.
- **Sales and deaths.** An animal is only treated as sold or dead by an entry for its tag, with that entry's
  date, and never if it was read after that date. It's then in no group from that date on. Each sale or death up
  to the last row is either followed or on the list to check. That a sound entry is never set aside, the
  reasons, the history's lines and the groups that `mixing` goes by are only tested.
- **Retags.** Whatever the book says, every reading is kept, with its time and trough, under the tag that was
  found to be its animal's newest. So any two within the gap of each other still share a visit. Finding the
  newest tags and setting retags aside are only tested, so it isn't proved that two animals are never taken
  for one.
- **Yards.** Naming yards changes no reading, visit or group. No yard is among the readers that a listed absence
  is judged by, except one that last read the animal. A visit at a yard never counts as a meeting, so it's never
  the evidence for CHECK FENCE. That going home raises no sign, finding the yards by name, that every other
  meeting is still listed, and leaving yards out of a group's water and out of the readers to check are only
  tested.

The proofs are about runs that finish. Indexes and arithmetic that aren't proved safe are checked as the
program runs, and a failed check stops it.

Also only tested: the options, the readers to check, founding, splitting and dropping, and all of the
wording. The tests use worked examples on both sides of the rules' limits, plain models of the printed
contacts, of the overdue rule, of a mixing's water and verdict and of the book's entries, made-up ranches whose
groups change while readers fail, animals are sold or retagged and troughs are named as yards, a simulated season,
and the year of 5,000 head. None of it has been tried on a real ranch's readings.
