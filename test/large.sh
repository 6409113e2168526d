#!/bin/sh
# Runs every command on a year of readings from 5,000 head, in 20 mobs that drink twice a day.
set -eu

# In July mob 1 gets into mob 0's paddock. Reader 2 is dead through March, and the last animal
# vanishes on 1 December.
awk 'BEGIN {
  split("31 28 31 30 31 30 31 31 30 31 30 31", month_days, " ")
  srand(1)
  print "time,trough,tag"
  for (month = 1; month <= 12; month++) for (day = 1; day <= month_days[month]; day++) {
    for (animal = 0; animal < (month == 12 ? 4999 : 5000); animal++) {
      trough = int(animal / 250)
      if (trough == 1 && month >= 7) trough = 0
      if (trough == 2 && month == 3) continue
      for (hour = 6; hour <= 15; hour += 9) {
        printf "2026-%02d-%02d %02d:%02d:%02d,t%d,982%012d\n", month, day, hour + int(rand() * 4),
          int(rand() * 10), int(rand() * 60), trough, animal
      }
    }
  }
}' > year.csv

"$PROGRAM" report year.csv > report
grep -q '982000000004999 .* overdue since 2026-12-02' report
grep -q '2026-07-03  G2 (250 head) merged into G1' report
[ "$(grep -c 'CHECK FENCE' report)" = 1 ]

"$PROGRAM" strays year.csv > strays
[ "$(grep -c 'overdue since' strays)" = 1 ]

"$PROGRAM" groups year.csv > groups
[ "$(grep -c '^G[0-9]*, [0-9]* head' groups)" = 19 ]

"$PROGRAM" companions 982000000000000 year.csv > companions
[ "$(grep -c '^  982' companions)" = 499 ]

"$PROGRAM" mixing year.csv > mixing
grep -q '^G1 (t0) and G2 (t1) shared 24 visits' mixing

# Every reading is in one visit.
"$PROGRAM" visits year.csv > visits
[ "$(awk 'NR > 1 { head += $4 } END { print head + 1 }' visits)" -eq "$(wc -l < year.csv)" ]

# With mob 0's trough as a yard, the mobs still merge there, but raise no sign.
"$PROGRAM" --yard t0 report year.csv > report
grep -q '^Signs of a broken fence: none' report
grep -q '982000000004999 .* overdue since 2026-12-02' report
"$PROGRAM" --yard t0 groups year.csv | cmp - groups
"$PROGRAM" --yard t0 visits year.csv | cmp - visits

# Five head of every mob are yarded together for three days in October, and then go home.
awk -F, -v OFS=, 'NR > 1 {
  day = substr($1, 1, 10)
  if (day >= "2026-10-10" && day <= "2026-10-12" && substr($3, 4) % 250 < 5) $2 = "yards"
} { print }' year.csv > drafts.csv

"$PROGRAM" --yard yards report drafts.csv > report
grep -q '2026-10-12  5 head split from' report
grep -q '982000000004999 .* overdue since 2026-12-02' report
[ "$(grep -c 'CHECK FENCE' report)" = 1 ]
rm drafts.csv

# The book has every animal. Each gets a new tag on the last day. Half of each mob is sold that day
# too, the stray is found dead, and one sale is dated too early.
awk 'BEGIN {
  print "date,tag,event,new_tag"
  for (animal = 1; animal < 4999; animal++) {
    printf "2026-12-31,982%012d,retagged,900%012d\n", animal, 5000 - animal
    if (animal % 2) printf "2026-12-31,900%012d,sold,\n", 5000 - animal
  }
  print "2026-12-10,982000000004999,died,"
  print "2026-06-01,982000000000000,sold,"
}' > book.csv

"$PROGRAM" --book book.csv report year.csv > report
grep -q '^Overdue: none' report
grep -q '982000000000000 sold 2026-06-01: 982000000000000 was read 2026-06-02' report
[ "$(grep -c '2026-12-31  .* sold' report)" = 19 ]

"$PROGRAM" --book book.csv strays year.csv > strays
grep -q '982000000004999 .* died 2026-12-10, overdue since 2026-12-02' strays
[ "$(grep -c 'sold 2026-12-31' strays)" = 2499 ]

"$PROGRAM" --book book.csv companions 982000000000001 year.csv > companions
grep -q '^900000000004999 was sold 2026-12-31' companions
[ "$(grep -c '^  9' companions)" = 499 ]
