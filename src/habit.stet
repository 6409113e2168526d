// How often an animal usually stays away. A skip is the number of days on which its group drank
// without it, between one day that it was read and the next.

// An animal's last three skips, oldest first. Those that it hasn't had yet are 0.
pub data Skips { last_three: [Size; 3] = [0; 3] }

// A reading on the very next day is a skip of 0, which is how a habit wears off. But a hidden day
// may have been one of the skip's, so a skip that has one never counts as less than the habit.
pub fn Skips.add(edit self, days: Size, has_hidden_day: Bool) {
  skip = if has_hidden_day { max(days, @habit()) } else { days }
  @last_three = [@last_three[1], @last_three[2], skip]
}

// The middle value, so that one odd skip makes no habit and breaks none.
pub fn Skips.habit(self) -> Size {
  claim @last_three.count(skip => skip <= result) >= 2
  claim @last_three.count(skip => skip >= result) >= 2

  [a, b, c] = @last_three
  max(min(a, b), min(max(a, b), c))
}

test "an animal starts with no habit, and one skip makes none" {
  var skips = Skips {}
  expect skips.habit() == 0
  skips.add(5, has_hidden_day: false)
  expect skips.habit() == 0
  skips.add(2, has_hidden_day: false)
  expect skips.habit() == 2
}
