// Makes up a few weeks on a small ranch, in the sketch's notation. Visits that are drawn afresh
// each day seldom make a group, so here the animals stay in their bunches until something happens.
import random
import ./party { ConfirmDays }
import ./ranch { Ranch }
import ./sketch { ranch_of }

type DayCount = Int where 4 <= it <= 45

// Something happens on a day with a chance of one in this many.
type Calm = Int where 1 <= it <= 6

pub data Herds { seed: u16, day_count: DayCount, calm: Calm, confirm: ConfirmDays }

pub const tags = ["a", "b", "c", "d", "e", "f", "g", "h", "i", "j"]
const troughs = ["n", "s", "w"]
const bunch_count = 4

// An animal with no bunch has stopped coming, or hasn't arrived yet.
data Land { bunch_of: List<Int?>, trough_of: List<Int>, is_dead: List<Bool> }

pub fn Herds.days(self) -> List<Text> {
  var rng = random.new(@seed), days = List<Text>()
  var land = Land {
    bunch_of: [0, 0, 0, 0, 1, 1, 1, 2, 2, none],
    trough_of: [0, 1, 2, 0],
    is_dead: [false, false, false],
  }

  has_heartbeats = rng.below(2) == 0
  for number in 0..@day_count {
    if number > 0 and rng.below(@calm) == 0 { land.change(edit rng) }
    var today = copy land
    if number > 0 and rng.below(3) == 0 { today.change(edit rng) }  // This lasts just one day.
    days.push(today.visits(edit rng, has_heartbeats))
  }

  days
}

pub fn Herds.ranch(self, yards: [Text] = []) -> Ranch {
  ranch_of(@days(), yards: yards, confirm: @confirm)
}

fn Land.change(edit self, edit rng: random.Rng) {
  animal = rng.below(tags.size)
  bunch = rng.below(bunch_count)
  other = rng.below(bunch_count)
  trough = rng.below(troughs.size)
  match rng.below(7) {
    0 | 1 => @bunch_of[animal] = bunch
    2 => @bunch_of[animal] = none
    3 => @bunch_of = @bunch_of.map(each => if each == other { bunch } else { each })
    4 => @bunch_of = @bunch_of.map(each => {
      if each == other and rng.below(2) == 0 { bunch } else { each }
    })
    5 => @trough_of[bunch] = trough
    else => @is_dead[trough] = not @is_dead[trough]
  }
}

// One reading in twelve is missed, and now and then an animal also drinks with another bunch.
fn Land.visits(self, edit rng: random.Rng, has_heartbeats: Bool) -> Text {
  var words = List<Text>()
  for bunch, trough in @trough_of {
    var present = ""
    for animal, own in @bunch_of {
      is_read = if own == bunch {
        rng.below(12) > 0
      } else {
        own is not none and rng.below(40) == 0
      }

      if is_read { present.add(tags[animal]) }
    }

    if not present.is_empty() and not @is_dead[trough] { words.push("{troughs[trough]}:{present}") }
  }

  for trough, name in troughs {
    if has_heartbeats and not @is_dead[trough] { words.push("{name}:") }
  }

  words.join(" ")
}

// The same days with a stock book, in which about half of the animals are sold or die, on one of
// three dates. One may be read on its date, or have been unread for some days. Some days have no
// rows.
pub fn Herds.with_sales(self) -> (List<Text>, List<Text>) {
  var rng = random.new(@seed), days = @days(), entries = List<Text>()
  dates = List.filled_by(3, _ => 2 + rng.below(@day_count - 1))
  for tag in tags {
    if rng.below(2) == 0 { continue }
    date = dates[rng.below(3)]
    entries.push("{date} {tag} {if rng.below(2) == 0 { "sold" } else { "died" }}")
    for at in max(date - rng.below(5), 1)..days.size { days[at] = days[at].replace(tag, "") }
  }

  if dates[0] < days.size { days[dates[0] - 1] = "" }
  (days, entries)
}

pub fn Herds.ranch_with_sales(self, yards: [Text] = []) -> Ranch {
  (days, sales) = @with_sales()
  ranch_of(days, sales, yards, @confirm)
}

// Which of those troughs are in the yards.
pub data Yards { is_yard: [Bool; 3] }

pub fn Yards.names(self) -> List<Text> {
  [0, 1, 2].filter(at => @is_yard[at]).map(at => "{troughs[at]}")
}

// A wilder ranch: for a few days, each of eight animals drinks at any trough or goes unread.
pub type Whereabouts = n | s | w | unread
pub type ShuffleDays = Int where 1 <= it <= 4
pub data Shuffle { whereabouts: [Whereabouts; 8], days: ShuffleDays }
pub type Shuffles = List<Shuffle> where it.size <= 12

pub fn shuffled_days(shuffles: [Shuffle]) -> List<Text> {
  var days = List<Text>.filled(3, "n:abcdef s:gh")
  for shuffle in shuffles {
    words = [Whereabouts.n, :s, :w].map(place => {
      present = tags[..8].filter(tag => shuffle.whereabouts[tag[0] - 'a'] == place)
      "{place.name}:{present.join("")}"
    })

    days.grow_by(shuffle.days, words.join(" "))
  }

  days
}
