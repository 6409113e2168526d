# Reviews

## 2027-01-09, at 82e69c6 (after `--yard`)
Two bugs. Both come when sale cattle are held in the yards for 3 days or more, and are then sent home.

Tried:
- 3,000 random ranches with yards, dead readers, sales and missed readings, through every command. There was no
  panic, no animal in two groups and no meeting at a yard. `--yard` changed no group or visit, and shuffled or
  repeated rows changed no report.
- 6,000 orderly ranches with a known truth: a yarding, a dead reader, a lost animal and no broken fence.
- Odd files (a BOM, CRLF, stray quotes, Latin-1, cut short, given twice), zones, extreme dates and options.
- 5,000 head in six patterns. A year took 1 to 5 s, and five years 14 s. A year of 500 mobs that are all mustered
  into one visit every two months took 25 s.

### Bug 1: after a yarding, another mob's old trough keeps a stray from ever being overdue
Mob A is at north, and mob B at creek. Two head of each are in the yards from 11 to 13 March, and then go home. B
moves to south on 19 March. A1, which was never yarded, is last read on 9 April, and the rest of A drinks daily.

    awk 'function drink(trough, tags,  n, tag, i) {
      n = split(tags, tag, " "); for (i = 1; i <= n; i++) print day " 06:00," trough "," tag[i] }
    BEGIN { print "time,trough,tag"
      for (k = 1; k <= 61; k++) {
        day = k <= 31 ? sprintf("2026-03-%02d", k) : sprintf("2026-04-%02d", k - 31)
        yarded = k >= 11 && k <= 13; b = k <= 18 ? "creek" : "south"
        drink("north", (k <= 40 ? "A1 " : "") "A2 A3 A4"); drink(yarded ? "yards" : "north", "A5 A6")
        drink(b, "B1 B2 B3 B4"); drink(yarded ? "yards" : b, "B5 B6") } }' > tmp/one.csv
    tmp/main --yard yards report tmp/one.csv

- **Right:** A1 is `overdue since 2026-04-11`. No A was ever read at creek, and no B at north, so rule 9 of
  NOTES.md applies, and its settled limit doesn't. That's the answer if the yarding lasts only 2 days.
- **Got:** `Overdue: none`, and `1 head of G1, last read 2026-04-09, silent reader at creek: A1`.

With mobs of 30 it was still so nearly five months on, which is the harm that the ticket complains of. It can happen
when B moves on in about the first week after the yarding. It also happens when the two whole mobs are yarded.

A like case needs no yard. Five of a mob of 20 go to a holding paddock on 11 March, and are sold by the book on
the 16th. One of the other 15 is lost on 29 April, and stays at `silent reader at hold`, where none of them drank.

### Bug 2: sale cattle that go home raise a false CHECK FENCE
Three mobs of 12 each have two troughs of their own. Five, five and two head are in the yards from 11 to 13 March,
and then go home. No animal is ever read in another mob's paddock.

    awk 'BEGIN { print "time,trough,tag"; split("a b c", mob, " "); split("5 5 2", drafted, " ")
      for (k = 1; k <= 20; k++) for (m = 1; m <= 3; m++) for (i = 1; i <= 12; i++) for (t = 1; t <= 2; t++)
        printf "2026-03-%02d %02d:00,%s,%s%d\n", k, 6 * t,
          (k >= 11 && k <= 13 && i <= drafted[m] ? "yards" : mob[m] t), toupper(mob[m]), i }' > tmp/two.csv
    tmp/main --yard yards report tmp/two.csv

- **Right:** no sign of a broken fence. The ticket was filed to stop false signs from such drafts, and says that
  groups which come together only at a yard never raise one. With three head from each mob there's none.
- **Got:** `G3 (c1, c2) and G4 (a1, a2, b1, b2) shared 6 visits, 2026-03-14 to 2026-03-16: CHECK FENCE`. Those
  visits are C1 and C2 drinking with their own mob at their own troughs.

This is wider than the limit in README.md and the second open question in NOTES.md, where an animal joins another
mob's group. Here none does. Nor is it rare: 929 of 2,000 ranches had it, with 2 to 5 mobs, 1 to 3 troughs for each,
and 1 to 5 head of each yarded for 3 days, some of which were sold.

### For the owner to decide
Each of these was seen. They follow from README.md or NOTES.md, or neither covers them, but they could do harm.

A lost animal is shown as unconfirmed, but is never overdue:
1. It was last read at a yard, which then stands unused (the first open question).
2. Its mob spends 14 days in the yards and goes to a new paddock, and it's lost on the way. The old paddock's
   reader excuses it, though README.md says that a heartbeat at the yard lets the alarm through. Without `--yard`
   it's overdue.
3. It's lost in the week after its mob changes paddocks, or months after its mob gave up one of two troughs.
   Heartbeats at the old trough are the only remedy.

A dead reader makes live animals overdue, although SPEC.md says that one never does:

4. Two head are drafted into yards whose reader is dead for 4 days. Even once they're read there, they stay under
   "Were overdue, and came back". Without `--yard` they don't.
5. After 14 days in the yards, two of a mob of six are sent back to their paddock, whose reader has died.

A fence is misjudged:

6. One animal is yarded with another mob for 3 days and goes home, which raises a false sign (the second open
   question).
7. Two mobs are yarded together for 2 days, and then run together in one's paddock. They merge, and the mixing is
   `one day only`. Without `--yard` it's CHECK FENCE.
8. A mob is yarded for 21 days or more, and then drinks with another. The mixing has `no earlier readings`.
9. A mob gets through a fence and keeps to itself for 10 days. The mixing has `shared water`.

Input is misread with no warning:

10. A file that's cut short inside its last tag makes a new animal of the stump, and loses that contact.
11. A lone `"` in an ignored column, such as a ditto mark, swallows every row up to the next one.
12. A stray's tag that's put in the book by mistake is shown only as sold.
