// Acts out a season on a ranch, with untidy cattle and unreliable readers, and checks that what
// happened can be told from the readings.
import random
import ./calendar { day_text }
import ./ranch { Ranch }
import ./sketch { day, load_csv }
import ./strays { find_strays }
import ./verdict { judge_mixings }

fn mob(letter: Str, from: Int, to: Int) -> List<Text> {
  List.filled_by(to - from, at => "{letter}{(from + at).zero_pad(2)}")
}

// On day 10 mob b gets into a's paddock. On day 20 a third of c moves to the dam. The west reader
// is dead from day 25 to day 32, and c05 is last seen on day 34.
fn paddocks(number: Int) -> List<(Str, List<Text>)> {
  var all = List<(Str, List<Text>)>()
  all.push(("north", mob("a", 0, 40) + if number >= 10 { mob("b", 0, 30) } else { [] }))
  if number < 10 { all.push(("creek", mob("b", 0, 30))) }
  all.push(("east", mob("c", if number < 20 { 0 } else { 15 }, 45)))
  if number >= 20 {
    all.push(("dam", mob("c", 0, 15).filter(tag => number < 35 or tag != "c05")))
  }

  if not 25 <= number <= 32 { all.push(("west", mob("d", 0, 20))) }
  all
}

// Each mob drinks twice a day in three bunches that are drawn afresh, and an animal's second
// reading of the day is missed one time in three.
fn season(seed: Int) -> Ranch {
  var rng = random.new(seed), text = "time,trough,tag\n"
  for number in 1..=40 {
    for (trough, tags) in paddocks(number) {
      for tag in tags {
        for hour in [6, 15] {
          if hour == 15 and rng.below(3) == 0 { continue }
          clock = "{(hour + rng.below(3)).zero_pad(2)}:{rng.below(10).zero_pad(2)}"
          text.add("{day_text(day(number))} {clock},{trough},{tag}\n")
        }
      }
    }
  }

  Ranch(load_csv(text), 10m, 3)
}

test "the season's merge, split, fence and stray are found, and nothing else" {
  ranch = season(each(0..5))
  changes = ranch.history.changes.map(change => {
    "{change.day - day(0)} {change.kind} {change.animals.size}"
  })

  expect changes.sorted() == [
    "12 merged(2, 1) 30",
    "22 split(3, 5) 15",
    "3 formed(1) 40",
    "3 formed(2) 30",
    "3 formed(3) 45",
    "3 formed(4) 20",
  ]

  mixings = judge_mixings(ranch)
  expect mixings.map(each => (each.mixing.first_day(), each.verdict)) == [(day(10), :fence)]

  strays = find_strays(ranch, 2)
  expect strays.map(stray => (ranch.log.tags[stray.absence.animal], stray.status))
    == [("c05", :overdue(day(36)))]
}
