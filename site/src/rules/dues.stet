// Takes what's already gone off one food's lots, before the ledger promises any of the rest.
import ./ledger { Draw, drawn_for, drawn_from }

// So much came from the lot that's its `own`, if that's still there. Whatever that can't give is
// taken from the `others`, in their order.
pub data Due { size: Size, own: Size?, others: List<Size> }

// A draw's need is its place among the dues.
pub data Paid { draws: List<Draw>, left: List<Size> }

pub fn pay(lots: [Size], dues: [Due]) -> Paid {
  claim is_sound(result, lots, dues)

  // Each keeps just what it took, from the same lot, so long as that has enough for them all.
  claim have_their_own(result, lots, dues, dues.size)

  // None goes short while there's any left that it could have had.
  claim every i, due in dues {
    drawn_for(result.draws, i) == due.size or are_used_up(due.others, result)
  }

  var paid = Paid { draws: [], left: lots.list() }
  var owed = dues.map(due => due.size)
  for i, due in dues {
    invariant is_sound(paid, lots, dues) and are_owed(owed, paid, dues)
    invariant every j in i..dues.size { owed[j] == dues[j].size }
    invariant every lot, size in lots { paid.left[lot] >= size - due_from(dues[..i], lot) }
    invariant have_their_own(paid, lots, dues, i)

    if due.own is some(lot) { paid.draw(i, lot, edit owed[i]) }
  }

  for i, due in dues {
    invariant every j in 0..i { owed[j] == 0 or are_used_up(dues[j].others, paid) }

    for at, lot in due.others {
      invariant is_sound(paid, lots, dues) and are_owed(owed, paid, dues)
      invariant owed[i] == 0 or are_used_up(due.others[..at], paid)

      paid.draw(i, lot, edit owed[i])
    }
  }

  paid
}

spec fn are_owed(owed: [Size], paid: Paid, dues: [Due]) -> Bool {
  owed.size == dues.size and every i, due in dues { drawn_for(paid.draws, i) + owed[i] == due.size }
}

spec fn are_used_up(places: [Size], paid: Paid) -> Bool {
  every lot in places { paid.left.get(lot) == 0 }
}

// This is about the first `count` of the dues.
spec fn have_their_own(paid: Paid, lots: [Size], dues: [Due], count: Int) -> Bool {
  every i, due in dues {
    if i < count and due.own is some(lot) and lot < lots.size and due_from(dues, lot) <= lots[lot] {
      drawn_for(paid.draws, i) == due.size
        and every draw in paid.draws { draw.need != i or draw.lot == lot }
    }
  }
}

fn Paid.draw(edit self, need: Size, lot: Size, edit owed: Size) {
  size = min(owed, @left[lot])
  if size == 0 { return }
  @draws.push(Draw { need, lot, size })
  @left[lot] -= size
  owed -= size
}

// What's taken and what's left make up each lot. No due takes more than its size, or from any lot
// that it doesn't name.
pub spec fn is_sound(paid: Paid, lots: [Size], dues: [Due]) -> Bool {
  paid.left.size == lots.size
    and (every i, size in lots { drawn_from(paid.draws, i) + paid.left[i] == size })
    and (every i, due in dues { drawn_for(paid.draws, i) <= due.size })
    and every draw in paid.draws {
      draw.need < dues.size
        and draw.lot < lots.size
        and (dues[draw.need].own == draw.lot or dues[draw.need].others.has(draw.lot))
    }
}

spec fn due_from(dues: [Due], lot: Int) -> Int {
  dues.sum(due => if due.own is some(own) and own == lot { Int(due.size) } else { 0 })
}

test "one whose lot has gone doesn't displace one whose lot is there" {
  dues = [Due { size: 4, own: none, others: [0, 1] }, Due { size: 5, own: 0, others: [0, 1] }]
  paid = pay([6, 2], dues)
  expect paid.draws.map(draw => (draw.need, draw.lot, draw.size))
    == [(1, 0, 5), (0, 0, 1), (0, 1, 2)]
  expect paid.left == [0, 0]
}
