// Judges whether a mixing suggests a broken fence.
import ./excuse { Excuse, Trails, find_excuse }
import ./mixing { Mixing, are_separate, find_mixings }
import ./ranch { Ranch }

pub table Verdict | text: Str {
  fence           | "CHECK FENCE"
  one_day         | "one day only"
  shared_water    | "shared water"
  unplaced        | "only animals that were unread when they split"
  rejoining       | "only animals rejoining their mob"
  unknown         | "no earlier readings"
}

pub data JudgedMixing { mixing: Mixing, verdict: Verdict }

// Returns every mixing, in order of its first meeting.
pub fn judge_mixings(ranch: Ranch) -> List<JudgedMixing> {
  // CHECK FENCE needs meetings, so groups that come together only at a yard never raise it.
  claim every judged in result { judged.mixing.is_outside(ranch.yards) }

  trails = Trails.new(ranch.log)
  var judged = List<JudgedMixing>()
  for mixing in take find_mixings(ranch) {
    verdict = verdict_on(mixing, find_excuse(ranch, trails, mixing))
    judged.push(JudgedMixing { mixing, verdict })
  }

  judged
}

// Groups that had separate water and then meet on more than one day have found a way through.
fn verdict_on(mixing: Mixing, excuse: Excuse?) -> Verdict {
  // One day's contact never sends anyone to check a fence, and nor does water that both already
  // used. Rejoining takes the place of no other verdict.
  claim if result is :fence | :rejoining {
    mixing.meetings.any(meeting => meeting.visit.day != mixing.meetings[0].visit.day)
      and not mixing.homes.0.is_empty()
      and not mixing.homes.1.is_empty()
      and every trough in mixing.homes.0 { not mixing.homes.1.has(trough) }
  }

  // Separate water and a second day always do, unless there's an excuse.
  claim if not mixing.homes.0.is_empty()
      and not mixing.homes.1.is_empty()
      and mixing.homes.0.all(trough => not mixing.homes.1.has(trough))
      and mixing.first_day() != mixing.last_day() {
    result == match excuse {
      none => :fence
      some(:unplaced) => :unplaced
      some(:rejoining) => :rejoining
    }
  }

  if excuse == :unplaced { return :unplaced }
  if mixing.homes.0.is_empty() or mixing.homes.1.is_empty() { return :unknown }
  if not are_separate(mixing.homes) { return :shared_water }
  if mixing.first_day() == mixing.last_day() { return :one_day }
  if excuse == :rejoining { :rejoining } else { :fence }
}
