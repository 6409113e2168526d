# Notes

## Open questions
- **Should a draft's new trough count for the rest if it got there on the day that they last drank together?**
  As built it does, since parts are apart by whole days, and that day looks just like a few head using their
  paddock's other trough (rule 3). So a draft that drinks with its mob in the morning, and at a holding paddock
  that afternoon, can leave the mob's later strays at `silent reader`. Heartbeats there, or `--yard`, settle it.
- **Should rule 16 hold when the parts come together again at one part's water?** As built, a silent reader
  that was used alongside that water excuses both parts, as after any merge. It's in the paddock that they now
  share, so rule 3 outranks the ticket.

## Rules that must always hold
1. An animal is in at most one group on any day.
2. One missed reading never makes a stray of an animal that keeps to its habit.
3. A dead reader at a trough that an animal or its group uses never makes it overdue.
4. Groups merge only after repeated shared visits.
5. Every contact is listed, even a single one that changed no group.
6. An animal that has stopped coming is always shown to me, even when it can't be called overdue.
7. An animal that has been read daily is overdue as soon as it has missed `--missed-days`.
8. Two groups that had separate water in the week before a mixing, and meet on two of its days, raise
   CHECK FENCE, unless a split excuses it, or it's only animals rejoining their mob.
9. Troughs that only another mob used, and left behind, never hold back an animal's alarm.
10. A day that a dead reader hides, or on which most of its group stayed away, never shortens an animal's habit.
11. An animal that's read after the date of its sale or death is never treated as gone, and the report says so.
12. Otherwise, a sold or dead animal is in no group from its date on.
13. No entry in the book loses a contact between two animals.
14. Groups that come together only at a yard never raise CHECK FENCE.
15. Naming a yard changes no group, and loses no contact.
16. A trough that only the other part of a parted group used never holds back the alarm of an animal that's
    been read since.

The owner has settled two cases as limits of rules 3 and 9, and README.md gives both. A mob that had already
tried the new water hasn't left its trough behind, and an outage doesn't restart the count of missed days.
Also settled: an animal's visits on the day that it's sold or dies are contacts, and aren't meetings. One that
was last read at a yard isn't overdue while that yard is silent. The points in REVIEWS.md that README.md
gives as limits are settled too.

## Other rules
Readings
- A bad row stops the run, with its file and line, since skipping it could lose a contact.
- A file with both a `trough` and a `reader` column is read by its `trough`.
- Spaces in a tag are ignored. Upper and lower case differ, in tags and in troughs' names.
- A tag named by `--ignore` counts as a heartbeat.
- A visit that passes midnight is one visit, and counts as a meeting on the day that it began. When an
  animal was read, or a group last drank, goes by the readings themselves.
- The report points out a visit that lasts a whole day, and a reader not heard on the last two days.
  Those end with the day of `--to`, if it's given. Everything else goes by the last row.

The stock book
- Its headings, other columns and tags are treated as in the readings. A date looks like 2026-03-06, and an
  event is in lower case.
- A bad row is reported before a loop of retags, and that before an entry dated before its tag was fitted. A
  loop is given by its last line.
- An entry that's contradicted by a reading and was also never read gives the reading as its reason. The
  reason names the tag that was read, even if that has since been replaced.
- A retag that's set aside links nothing, so a later entry for its new tag is judged by that tag alone.
- `--ignore` goes by the tag that was read, and not by the animal's other tags. An ignored tag was never read.
- A sale or a death comes before its date's other changes. One date's lines go by group, deaths first. An
  animal with no group gets no line.
- An animal that a sale or a death leaves alone in its group leaves it on the first day with rows from then on.
- A sold or dead animal still counts in the report's first line, and its past absences stay under "Were
  overdue, and came back". A reading on its date counts as coming back.

Groups
- A group has at least two animals. The rules look back over the last 14 days that have any rows.
- Animals with no group form one when shared visits link them, directly or through others, even with
  any one day left out. The group then counts from the first of those days. Other changes count from
  the day that they're confirmed. An animal can leave one group and found another on the same day.
- A group, or a lone animal, merges into another group when most of it drank with that group on each
  of the last 3 days that most of it was read. A visit counts if the other group had at least two
  animals there, and at least half as many.
- An animal's visits count for a group only from the day that it began to run with it. So the days
  before a split or a move are no evidence for a merge.
- The smallest group merges first, into the group that it saw most of that day, and then counts as part
  of it. So two groups can become one through a third that keeps drinking with each.
- A group splits when parts of it have each drunk on 3 days with no shared visit linking them, and
  those parts hold most of it. So one animal that drinks with both parts holds them together.
- Animals that were unread during a split stay with the largest part. If they soon turn up in the
  other part, they move. No fence is suspected, unless they've also been read at the first part's water.
- Animals that join or move on the same day get a line of history for each day on which some began.
- A group's number goes with most of its animals. In a merge, the group that brings more keeps its
  number. A number is never used again.
- An animal is dropped from its group after missing 14 days on which another member drank. It stays
  on the list of strays.

Fences
- There is no map of the paddocks, so an opened gate looks the same as a broken fence.
- A group's water is the troughs where it did at least a tenth of its drinking, on the last 3 days
  that it drank before the meeting.
- If two groups' water isn't separate at a meeting, the same animals are judged as if they'd met a
  calendar day earlier, and so on, up to 7 days earlier. The first separate water found is the water
  that's shown and judged. If there's none, their water at the meeting stands, and raises no suspicion.
- A meeting is between the groups as they were when its day began, less any animals that were sold or died
  that day. A new group counts from its first day.
- Meetings of the same two groups are one mixing until more than 7 days pass without one. If their
  water was shared or unknown, a meeting for which separate water is found also starts a new one.
- Whether an animal is rejoining its mob goes by its readings up to the end of that meeting, and by the date
  that the history gives the parting. Those that stayed were parted from the leavers too. The side that's
  rejoining can differ from one meeting to the next.

Strays
- A silent reader counts as dead, though its trough may just be unused.
- A reader worked on a day only if it was also heard from on the days either side. So the last day of
  the readings, or of `--to`, never counts as missed. An outage that leaves no whole calendar day
  silent can't be told from a quiet trough.
- An animal's readers are those at the troughs that it or its group used, and at any where it turns up
  again. A trough stops counting after a week unused, once its reader has worked for 7 days since or
  the group has moved to wholly different water. None stops counting while the animal is unread.
- Water is wholly different if none of it was used before the last day at the old trough. So a reader
  that dies on the day that a group first comes to its paddock looks like a trough left behind. A trough
  that had stopped counting is new when the group comes back, except to those that were used alongside it.
- An animal's readers also include those at any trough that its group used, before it came, alongside
  water that they now share. That's water used in the last week, and after the day that they met. After
  a merge that goes for both groups. Troughs that a mob left behind, however many, excuse only its own
  members.
- Such a trough goes on counting after all of the animals that were seen there are sold or dead (rule 3).
- An animal that joins or moves, or founds a group after leaving another, brings none of its old troughs
  to the others.
- The report lists every silent reader, including those that excuse nobody, unless it's at a yard.
- The parts of a group keep their own troughs from the day after they last shared a visit, up to 14 logged
  days back. That's before the history's date if one part was unread at first. Whether an animal has been
  read since they were apart goes by the history's date.
- One that's sold or dies before a parting is confirmed counts with the leavers if it drank with them.
- An animal that has been unread ever since is excused by the troughs that the other part used before the day
  that the parting is confirmed. They count for that absence alone.
- A trough that one part used while apart isn't alongside the water that it left behind. So a draft that comes
  home doesn't bring its holding paddock to the rest.
- An animal that has left its group is judged by the last group that it was in, or by whichever that has
  since merged into. That group's drinking makes its days missed, but gives it no more troughs.
- Only a new group's founders count toward the half that lets it take an ended group's place. The animal
  itself, and any that have since been sold, are among those that were in the old one. Once the new group has
  taken its place, it goes on judging the animal, even if that's read again.
- Days before an animal was in any group add nothing to a skip, so a newcomer starts with no habit.

Yards
- Spaces around a name given to `--yard` are ignored, as they are around a trough's in the readings.
- A visit at a yard is no meeting, and no part of a group's water. A day spent only there isn't one of the 3
  days that its water goes by, but is one of the 14 that are looked back over.
- A yard is never listed as silent. It's still pointed out if a visit there lasts a whole day.
- A yard is one of an animal's readers only while that's where it was last read (rule 3). Turning up
  at one doesn't excuse the absence before it, and no trough counts for having been used alongside one.
- A stay in the yards isn't a move to different water. An animal's troughs don't count once it and its group
  have been read only at yards for over a week, but they do again when either is read at any other trough.
