// Which troughs a group keeps when the animals that were seen at them are sold or die.
import ./sketch { times }
import ./strays { strays_in }

// The reader at e dies before p, q and r come, so only a and b were ever seen there.
fn with_newcomers() -> List<Text> { times(3, "n:ab e:ab") + times(4, "n:abpqr") }

const old_hands_sold: List<Text> = ["8 a sold", "8 b sold"]

test "a dead reader goes on excusing a group after all that were seen at it are sold" {
  days = with_newcomers() + times(each(0, 20), "n:pqr") + times(3, "n:pq")
  expect strays_in(days, book: old_hands_sold) == ["r silent e"]
}

test "a handed-down trough excuses later newcomers, even when their hosts are sold in turn" {
  days = with_newcomers() + times(5, "n:pqrxyz") + times(9, "n:xyz") + times(3, "n:xy")
  expect strays_in(days, book: old_hands_sold + ["13 p sold", "13 q sold", "13 r died"])
    == ["z silent e"]
}

test "a trough is handed down to those that were with its heirs elsewhere when it was last used" {
  days = times(3, "n:ab e:ab s:pqrwxyz")
    + times(4, "n:abpqr s:wxyz")
    + times(2, "n:pqr s:wxyz")
    + times(5, "n:pqrxyz s:w")
    + times(9, "n:xyz s:")
    + times(3, "n:xy s:")
  entries = old_hands_sold + ["15 p sold", "15 q sold", "15 r sold", "15 w sold"]
  expect strays_in(days, book: entries) == ["z silent e"]
}

test "a handed-down trough stops counting once its reader works for a week, or the group moves" {
  mended = with_newcomers() + times(8, "n:pqr e:") + times(3, "n:pq")
  expect strays_in(mended, book: old_hands_sold) == ["r overdue 17"]
  moved = with_newcomers() + times(9, "w:pqr") + times(3, "w:pq")
  expect strays_in(moved, book: old_hands_sold) == ["r overdue 18"]
}

test "the sold leave the others neither a trough that they had left behind, nor the saleyard's" {
  days = times(3, "n:pqr e:ab s:ab") + times(5, "n:abpqr") + ["n:pqr yard:ab"] + times(3, "n:pq")
  expect strays_in(days, book: ["9 a sold", "9 b sold"]) == ["r overdue 11"]
}
