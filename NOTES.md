# Notes

## Rules that must always hold
1. An animal is in at most one group on any day.
2. Groups merge only after repeated shared visits.
3. Every contact is listed, even a single one that changed no group. Neither the stock book nor a yard loses one.
4. An animal that has stopped coming is always shown, even when it can't be called overdue. One that has been
   read daily is overdue as soon as it has missed `--missed-days`.
5. One missed reading never makes a stray of an animal that keeps to its habit. A day that a dead reader hides,
   or on which most of its group stayed away, never shortens that habit.
6. A dead reader at a trough that an animal or its group uses never makes it overdue.
7. A trough that only other cattle used never holds back an animal's alarm. That goes for one that another mob
   left behind and, once the animal has been read since its group parted, for one of the other part's. But a
   trough is the whole group's, under rule 6, if one part used it on a day that it also drank with the rest, or
   alongside the water where the parts come together again.
8. Two groups that had separate water in the week before a mixing, and meet on two of its days, raise
   CHECK FENCE, unless a split excuses it, or it's only animals rejoining their mob.
9. Naming a yard changes no group, and groups that come together only at a yard never raise CHECK FENCE.
10. A sold or dead animal is in no group from its date on. But one that's read after that date is never treated
    as gone, and the report says so.

## Other rules
The command
- The exit code is 0, or 2 for bad input or options, or 3 if the output couldn't be written, or 141 if its pipe
  was closed.
- A name given to `--yard` that no row has changes nothing, so the same ones can be passed every week.

Readings
- A bad row stops the run, with its file and line, since skipping it could lose a contact.
- A file with both a `trough` and a `reader` column is read by its `trough`.
- Spaces in a tag are ignored, and so are those around a trough's name, in a row or in `--yard`. Upper and lower
  case differ in both.
- A tag named by `--ignore` counts as a heartbeat, and so was never read. That goes by the tag on the row, and
  not by the animal's other tags.
- A visit that passes midnight is one visit, and counts as a meeting on the day that it began. When an
  animal was read, or a group last drank, goes by the readings themselves.
- The report points out a visit that lasts a whole day, even at a yard. It lists a reader that wasn't heard on
  the last two days, even if its silence excuses nobody. Only that goes by a `--to` that's after the last row.

The stock book
- Its headings, other columns and tags are treated as in the readings. A date looks like 2026-03-06, and an
  event is in lower case.
- The run is refused, with the book's line, for a missing column, a bad date, an unknown event, an empty tag, a
  retag with no new tag, a new tag on another event, or a tag that's twice in one column. Failing those, it's
  refused for a loop of retags, at its last line, and then for an entry dated before its tag was fitted.
- An entry is set aside if its tag was read after its date, or its new tag before it, or if neither its tag nor
  an earlier one was read at all. So a retagged animal may be read by either tag on the date itself.
- Readings after `--to` set nothing aside, and entries dated after the last row are left out.
- An entry that's contradicted by a reading and was also never read gives the reading as its reason. The
  reason names the tag that was read, even if that has since been replaced.
- A retag that's set aside links nothing, so a later entry for its new tag is judged by that tag alone.
- A sale or a death comes before its date's other changes. One date's lines go by group, deaths first. An
  animal with no group gets no line.
- An animal that a sale or a death leaves alone in its group leaves it on the first day with rows from then on.
- A sold or dead animal still counts in the report's first line, and its past absences stay under "Were
  overdue, and came back". A reading on its date counts as coming back. Only the days before its date can have
  made it overdue.

Groups
- A group has at least two animals. The rules look back over the last 14 days that have any rows.
- Animals with no group form one when shared visits link them, directly or through others, even with
  any one day left out. The group then counts from the first of those days. Other changes count from
  the day that they're confirmed. An animal can leave one group and found another on the same day.
- A group, or a lone animal, merges into another group when most of it drank with that group on each
  of the last 3 days that most of it was read. A visit counts if the other group had at least two
  animals there, and at least half as many.
- An animal's visits count for a group only from the day that it began to run with it. So the days
  before a split or a move are no evidence for a merge.
- The smallest group merges first, into the group that it saw most of that day, and then counts as part
  of it. So two groups can become one through a third that keeps drinking with each.
- A group splits when parts of it have each drunk on 3 days with no shared visit linking them, and
  those parts hold most of it. So one animal that drinks with both parts holds them together.
- Animals that were unread during a split stay with the largest part. If they soon turn up in the
  other part, they move.
- Animals that join or move on the same day get a line of history for each day on which some began.
- A group's number goes with most of its animals. In a merge, the group that brings more keeps its
  number. A number is never used again.
- An animal is dropped from its group after missing 14 days on which another member drank. It stays
  on the list of strays.

Fences
- There is no map of the paddocks, so an opened gate looks the same as a broken fence.
- A group's water is the troughs where it did at least a tenth of its drinking, on the last 3 days
  that it drank before the meeting. A yard is no part of it. A day spent only there isn't one of those 3, but is
  one of the 14 that are looked back over.
- If two groups' water isn't separate at a meeting, the same animals are judged as if they'd met a
  calendar day earlier, and so on, up to 7 days earlier. The first separate water found is the water
  that's shown and judged. If there's none, their water at the meeting stands, and raises no suspicion.
- A meeting is between the groups as they were when its day began, including any that count from that day.
- Meetings of the same two groups are one mixing until more than 7 days pass without one. If their
  water was shared or unknown, a meeting for which separate water is found also starts a new one.
- A split excuses a mixing of its two parts that begins within 14 days, if all who came from the first part were
  unread during the split, and haven't been read at that part's own water by the mixing's last day.
- An animal is rejoining its mob at a meeting if it was parted from any of the other group, as a leaver or as one
  that stayed, and hasn't been read at its own group's water, as the mixing shows it, between the history's "apart
  since" and the end of the meeting. That lasts for 14 days after the parting was confirmed, or after its last
  reading at a yard if that's later.
- If at every meeting all the animals of one side or the other are rejoining, `mixing` says `only animals rejoining
  their mob` in place of CHECK FENCE, and the report leaves it out.

Habits
- A skip is the number of days on which at least half of its group drank without an animal, between one day that
  it was read and the next, whether or not a reader was silent. Days before it was in any group add nothing.
- Its habit is the middle value of its last three skips before an absence. Where it has fewer, the rest are 0.
- A day is hidden if it has no rows, or if less than half of the animal's group drank. A skip with a hidden day in
  it never counts as less than the habit before it.
- An unconfirmed animal's reason is a silent reader, if it has one. Otherwise it's `usually skips`, if only its
  habit keeps it from being overdue.

Strays
- A reader worked on a day only if it was also heard from on the days either side. So the last day of
  the readings, or of `--to`, never counts as missed. An outage that leaves no whole calendar day
  silent can't be told from a quiet trough.
- An animal's readers are those at the troughs that it or its group used, and at any where it turns up
  again. A trough stops counting after a week unused, once its reader has worked for 7 days since or
  the group has moved to wholly different water. None stops counting while the animal is unread.
- Water is wholly different if none of it was used before the last day at the old trough. So a reader
  that dies on the day that a group first comes to its paddock looks like a trough left behind. A trough
  that had stopped counting is new when the group comes back, except to those that were used alongside it.
- An animal's readers also include those at any trough that its group used, before it came, alongside
  water that they now share. That's water used in the last week, and after the day that they met. After
  a merge that goes for both groups. Such a trough goes on counting after all of the animals that were seen
  there are sold or dead.
- An animal that joins or moves, or founds a group after leaving another, brings none of its old troughs
  to the others.
- The parts of a group keep their own troughs from the day after they last shared a visit, up to 14 logged
  days back. That's before the history's date if one part was unread at first. Whether an animal has been
  read since they were apart goes by the history's date.
- One that's sold or dies before a parting is confirmed counts with the leavers if it drank with them.
- An animal that has been unread ever since is excused by the troughs that the other part used before the day
  that the parting is confirmed. They count for that absence alone.
- A trough that one part used while apart isn't alongside the water that it left behind. So a draft that comes
  home doesn't bring its holding paddock to the rest.
- An animal that has left its group is judged by the last group that it was in, or by whichever that has
  since merged into. That group's drinking makes its days missed, but gives it no more troughs.
- If an animal's group has ended, as it can in a long outage, and over half of those that were in it when the
  animal was last read found a new one, that judges it from its first day, even once it's read again. The animal
  itself, and any that have since been sold, are among those that were in the old one. The Group column still
  shows the old one.
- Turning up at a yard doesn't excuse the absence before it, and no trough counts for having been used alongside
  a yard.
- A stay in the yards isn't a move to different water. An animal's troughs don't count once it and its group
  have been read only at yards for over a week, but they do again when either is read at any other trough.
