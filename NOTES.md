# Notes

## Open questions
- **A silent reader may be dead, or its trough may just be unused.** The readings can't tell them
  apart, so a silent reader is taken to be dead. An animal whose group has a silent trough is listed
  as "unconfirmed" and not as overdue. If the readers can log a heartbeat (a row with no tag), the
  doubt goes away. Can they?
- **The spec gives no numbers.** A visit ends after 10 quiet minutes, a change of group takes 3 days,
  and an animal is overdue after 2 missed days. Each is an option. Do they suit this ranch?
- **There is no map of the paddocks.** Two groups are taken to have a fence between them if they used
  different troughs before they met. An opened gate looks the same as a broken fence.

## Rules that must always hold
1. An animal is in at most one group on any day.
2. One missed reading never makes an animal a stray.
3. A dead reader never makes an animal overdue.
4. Groups merge only after repeated shared visits.
5. Every contact is listed, even a single one that changed no group.
6. An animal that has stopped coming is always shown to me, even when it can't be called overdue.
