# Reviews
Bugs 1 to 4 and points 6 and 13 have since been mended. The owner settled the other points as built, and
README.md gives them as limits.

## 2027-01-09, at 82e69c6 (after `--yard`)
Two bugs. Both come when sale cattle are held in the yards for 3 days or more, and are then sent home.

Tried:
- 3,000 random ranches with yards, dead readers, sales and missed readings, through every command. There was no
  panic, no animal in two groups and no meeting at a yard. `--yard` changed no group or visit, and shuffled or
  repeated rows changed no report.
- 6,000 orderly ranches with a known truth: a yarding, a dead reader, a lost animal and no broken fence.
- Odd files (a BOM, CRLF, stray quotes, Latin-1, cut short, given twice), zones, extreme dates and options.
- 5,000 head in six patterns. A year took 1 to 5 s, and five years 14 s. A year of 500 mobs that are all mustered
  into one visit every two months took 25 s.

### Bug 1: after a yarding, another mob's old trough keeps a stray from ever being overdue
Mob A is at north, and mob B at creek. Two head of each are in the yards from 11 to 13 March, and then go home. B
moves to south on 19 March. A1, which was never yarded, is last read on 9 April, and the rest of A drinks daily.

    awk 'function drink(trough, tags,  n, tag, i) {
      n = split(tags, tag, " "); for (i = 1; i <= n; i++) print day " 06:00," trough "," tag[i] }
    BEGIN { print "time,trough,tag"
      for (k = 1; k <= 61; k++) {
        day = k <= 31 ? sprintf("2026-03-%02d", k) : sprintf("2026-04-%02d", k - 31)
        yarded = k >= 11 && k <= 13; b = k <= 18 ? "creek" : "south"
        drink("north", (k <= 40 ? "A1 " : "") "A2 A3 A4"); drink(yarded ? "yards" : "north", "A5 A6")
        drink(b, "B1 B2 B3 B4"); drink(yarded ? "yards" : b, "B5 B6") } }' > tmp/one.csv
    tmp/main --yard yards report tmp/one.csv

- **Right:** A1 is `overdue since 2026-04-11`. No A was ever read at creek, and no B at north, so rule 9 of
  NOTES.md applies, and its settled limit doesn't. That's the answer if the yarding lasts only 2 days.
- **Got:** `Overdue: none`, and `1 head of G1, last read 2026-04-09, silent reader at creek: A1`.

With mobs of 30 it was still so nearly five months on, which is the harm that the ticket complains of. It can happen
when B moves on in about the first week after the yarding. It also happens when the two whole mobs are yarded.

A like case needs no yard. Five of a mob of 20 go to a holding paddock on 11 March, and are sold by the book on
the 16th. One of the other 15 is lost on 29 April, and stays at `silent reader at hold`, where none of them drank.

### Bug 2: sale cattle that go home raise a false CHECK FENCE
Three mobs of 12 each have two troughs of their own. Five, five and two head are in the yards from 11 to 13 March,
and then go home. No animal is ever read in another mob's paddock.

    awk 'BEGIN { print "time,trough,tag"; split("a b c", mob, " "); split("5 5 2", drafted, " ")
      for (k = 1; k <= 20; k++) for (m = 1; m <= 3; m++) for (i = 1; i <= 12; i++) for (t = 1; t <= 2; t++)
        printf "2026-03-%02d %02d:00,%s,%s%d\n", k, 6 * t,
          (k >= 11 && k <= 13 && i <= drafted[m] ? "yards" : mob[m] t), toupper(mob[m]), i }' > tmp/two.csv
    tmp/main --yard yards report tmp/two.csv

- **Right:** no sign of a broken fence. The ticket was filed to stop false signs from such drafts, and says that
  groups which come together only at a yard never raise one. With three head from each mob there's none.
- **Got:** `G3 (c1, c2) and G4 (a1, a2, b1, b2) shared 6 visits, 2026-03-14 to 2026-03-16: CHECK FENCE`. Those
  visits are C1 and C2 drinking with their own mob at their own troughs.

This is wider than the limit in README.md and the second open question in NOTES.md, where an animal joins another
mob's group. Here none does. Nor is it rare: 929 of 2,000 ranches had it, with 2 to 5 mobs, 1 to 3 troughs for each,
and 1 to 5 head of each yarded for 3 days, some of which were sold.

### For the owner to decide
Each of these was seen. They follow from README.md or NOTES.md, or neither covers them, but they could do harm.

A lost animal is shown as unconfirmed, but is never overdue:
1. It was last read at a yard, which then stands unused (the first open question).
2. Its mob spends 14 days in the yards and goes to a new paddock, and it's lost on the way. The old paddock's
   reader excuses it, though README.md says that a heartbeat at the yard lets the alarm through. Without `--yard`
   it's overdue.
3. It's lost in the week after its mob changes paddocks, or months after its mob gave up one of two troughs.
   Heartbeats at the old trough are the only remedy.

A dead reader makes live animals overdue, although SPEC.md says that one never does:

4. Two head are drafted into yards whose reader is dead for 4 days. Even once they're read there, they stay under
   "Were overdue, and came back". Without `--yard` they don't.
5. After 14 days in the yards, two of a mob of six are sent back to their paddock, whose reader has died.

A fence is misjudged:

6. One animal is yarded with another mob for 3 days and goes home, which raises a false sign (the second open
   question).
7. Two mobs are yarded together for 2 days, and then run together in one's paddock. They merge, and the mixing is
   `one day only`. Without `--yard` it's CHECK FENCE.
8. A mob is yarded for 21 days or more, and then drinks with another. The mixing has `no earlier readings`.
9. A mob gets through a fence and keeps to itself for 10 days. The mixing has `shared water`.

Input is misread with no warning:

10. A file that's cut short inside its last tag makes a new animal of the stump, and loses that contact.
11. A lone `"` in an ignored column, such as a ditto mark, swallows every row up to the next one.
12. A stray's tag that's put in the book by mistake is shown only as sold.

## 2027-01-09, at 90c1fed (a second look, away from the yards)
Two more bugs. The program is the same as in the review above, so the numbers go on from there.

Tried:
- 8,000 ranches with a known truth and no yards: drafts, moves, purchases, sales, broken fences, dead readers, lost
  animals, lone drinkers and second-day drinkers, with and without heartbeats.
- 2,000 more with visits over midnight, days with no rows, and other values of `--gap`, `--confirm-days` and
  `--missed-days`. The number of visits and the companions matched a plain model, and each group's history added up
  to its members. Chains of retags changed no page, and `--to` gave the groups, strays and mixings of a shorter file.
- Odd forms of times, files with CR line ends, pipes, links, swapped files and a full disk. Each was read rightly or
  refused.
- Five years of 5,000 head, with half of them replaced each year (gap 19).

### Bug 3: a long outage ends a mob's group, and a stray from it is then never overdue
A mob of 20 drinks at north, and A1 also uses the dam. Both readers send heartbeats. North's is dead from 11 to 24
March, and A20 is lost in that time. From 25 March both readers work, and the other 19 drink together every day.

    awk 'BEGIN { print "time,trough,tag"
      for (k = 1; k <= 61; k++) {
        day = k <= 31 ? sprintf("2026-03-%02d", k) : sprintf("2026-04-%02d", k - 31)
        print day " 12:00,dam,"; print day " 09:00,dam,A1"
        if (k >= 11 && k <= 24) continue
        print day " 12:00,north,"
        for (i = 1; i <= (k <= 10 ? 20 : 19); i++) print day " 06:00,north,A" i } }' > tmp/three.csv
    tmp/main report tmp/three.csv

- **Right:** A20 is `overdue since 2026-03-27`. It was read daily, and its mob has drunk without it for five weeks at
  working readers (rule 7 of NOTES.md). That's the answer if no animal uses the dam, or if two do. It's also overdue
  if the outage is a day shorter. README.md excepts a group that has broken up, but this mob never parted.
- **Got:** `Overdue: none`, and `1 head of G1, last read 2026-03-10, silent reader at north: A20`, beside `Readers to
  check: none`. The history has 19 head dropped from G1, A1 leaving it, and the same mob forming again as G2.

### Bug 4: a drafted animal that once drinks alone raises a false CHECK FENCE
Five of a mob of 20 are moved from north to south on 11 March. One of them, A20, drinks every second day. On the 12th
it comes to south after the other four, and from then on it drinks with them. No animal is ever in the wrong paddock.

    awk 'BEGIN { print "time,trough,tag"
      for (k = 1; k <= 20; k++) for (i = 1; i <= 20; i++) if (i < 20 || k % 2 == 0)
        printf "2026-03-%02d %s,%s,A%d\n", k, (i == 20 && k == 12 ? "09:00" : "06:00"),
          (k >= 11 && i > 15 ? "south" : "north"), i }' > tmp/four.csv
    tmp/main mixing tmp/four.csv

- **Right:** no sign of a broken fence. NOTES.md excuses an animal that turns up in the other part of a split, unless
  it has also been read at the first part's water, and A20 hasn't. It words that for animals that were unread, and
  without the reading of the 12th there's no sign. But that reading only shows that A20 was at south already.
- **Got:** `G1 (north) and G2 (south) shared 2 visits, 2026-03-14 to 2026-03-16: CHECK FENCE`, in `report` too. Both
  visits are A20 drinking with its own draft at south.

It came up in 261 of 2,000 drafts of 20 from 60 head, where a fifth drank every second day, and one drink in ten was
taken alone.

### For the owner to decide
Each of these was seen. They follow from README.md or NOTES.md, or neither covers them, but they could do harm.

An alarm is false, or never comes:

13. Rain wears off a habit. X comes on every even day, and the rest stay away from a working reader on the 11th and
    13th. One missed reading, on the 16th, then makes X overdue. A third-day drinker needs no missed reading: after
    five such days, its next two usual absences are overdue. That's the owner's own rule for a skip, but it goes
    against rule 2, and SPEC.md's "One missed reading never makes it a stray".
14. Most of a mob drinks every third day, in turns, so half of it never comes on one day. A daily drinker that's lost
    from it is never overdue, and stays at `most of its group stayed away too`.

A fence is misjudged:

15. One animal gets through a fence, drinks alone for 3 days, and then joins the mob there. There's no sign, and
    `mixing` says `No two groups have met.` The same goes for a bull that's kept on his own, and gets in with a mob.
16. Bought cattle are put in with a mob that has two troughs, and spend their first day at the one that it hasn't
    used for 3 days. That raises CHECK FENCE within one paddock.
17. A herd drinks in two lots at their own troughs, and together at a dam. The dam's reader is dead for 4 days, so the
    herd is split, and raises CHECK FENCE once the reader is mended.

Other harms:

18. Part of the book is passed over with no warning. If `--book` is given twice, as for two years' books, only the
    last is used. And if a retag is dated a day late, it's set aside, so `companions` leaves out every contact under
    the old tag. Only `report` says that it was set aside.
19. Memory grows faster than the readings when cattle are sold. With 5,000 head in five mobs, 30 paddocks for each,
    no heartbeats and half replaced each year, one year took 0.2 GB, three took 2 GB, and five took 5.7 GB and 38 s.
    With the sales in a book, five took 2.4 GB, and with no sales 0.5 GB.
