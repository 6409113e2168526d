// Compares what is said of one animal with a plain model of its habit and the overdue rule.
import ./habit { Lull, Skip }
import ./strays { FewMissedDays, strays_in }

// What a day can bring for d, whose group is a, b and c.
table Happening | visits: Text | group_drank: Bool {
  came          | "n:abcd"     | true
  stayed_away   | "n:abc"      | true
  rain          | "n:"         | false
  reader_dead   | "s:"         | false
}

// Works out what should be said of d, straight from the README's words. Days count from 0 here.
fn model_of_d(days: [Happening], at_least: Int) -> List<Text> {
  var lines = List<Text>(), skips: List<Int> = [0, 0, 0]
  worked = List.filled_by(days.size, at => {
    0 < at < days.size - 1 and not days[at - 1..at + 2].has(:reader_dead)
  })

  for read_on, happening in days {
    if happening is not :came { continue }
    var unread = List<Int>(), back = read_on + 1
    while back < days.size and days[back] is not :came {
      unread.push(back)
      back += 1
    }

    habit = skips.last_items(3).sorted()[1]
    has_hidden_day = unread.any(at => not days[at].group_drank)
    skips.push(
      max(unread.count(at => days[at].group_drank), if has_hidden_day { habit } else { 0 })
    )
    missed = unread.filter(at => days[at].group_drank and worked[at])
    if missed.get(max(2 * habit + 2, at_least) - 1) is some(since) {
      lines.push("d overdue {since + 1}" + if back < days.size { " back {back + 1}" } else { "" })
    } else if back == days.size and unread.size > at_least {
      if days[read_on..].has(:reader_dead) {
        lines.push("d silent n")
      } else {
        lines.push(if missed.size >= at_least { "d skips {habit}" } else { "d group away" })
      }
    }
  }

  lines
}

// A spell away from water, which may have one odd day in it.
data Spell { days: Skip, lull: Lull? }
type Spells = List<Spell> where it.size <= 8

test "what is said of an animal agrees with a plain reading of the rule" (
  spells: Spells,
  last: (Spell, Spell),
  needed: FewMissedDays,
) {
  var days = List.filled(2, Happening.came)
  for spell in spells + [last.0] { days.append([Happening.came] + days_of(spell)) }
  days.append(days_of(last.1))
  found = strays_in(days.map(happening => happening.visits), needed)
  expect found.filter(stray => stray.starts_with("d")) == model_of_d(days, needed)
}

fn days_of(spell: Spell) -> List<Happening> {
  var days = List.filled(spell.days, Happening.stayed_away)
  if spell.lull is some(lull) {
    days.insert(
      Int(lull.at) % (days.size + 1),
      if lull.reader is :dead { :reader_dead } else { :rain },
    )
  }

  days
}
