// Takes what's already gone off one food's lots, before the ledger promises any of the rest.
import ./ledger { Draw, drawn_for, drawn_from }

// So much came from the lot that's its `own`, if that's still there. Whatever that can't give is
// taken from the `others`, in their order.
pub data Due { size: Size, own: Size?, others: List<Size> }

// A draw's need is its place among the dues.
pub data Paid { draws: List<Draw>, left: List<Size> }

pub fn pay(lots: [Size], dues: [Due]) -> Paid {
  claim is_sound(result, lots, dues)

  // Each keeps just what it took, from the same lot, so long as that has enough for them all.
  claim every i, due in dues {
    if due.own is some(lot) and lot < lots.size and due_from(dues, lot) <= lots[lot] {
      drawn_between(result.draws, i, lot) == due.size
    }
  }

  // None goes short while there's any left that it could have had.
  claim every i, due in dues {
    drawn_for(result.draws, i) == due.size or every lot in due.others { result.left.get(lot) == 0 }
  }

  var paid = Paid { draws: [], left: lots.list() }
  var owed = dues.map(due => due.size)
  for i, due in dues {
    if due.own is some(lot) { paid.draw(i, lot, edit owed[i]) }
  }

  for i, due in dues {
    for lot in due.others { paid.draw(i, lot, edit owed[i]) }
  }

  paid
}

fn Paid.draw(edit self, need: Size, lot: Size, edit owed: Size) {
  size = min(owed, @left[lot])
  if size == 0 { return }
  @draws.push(Draw { need, lot, size })
  @left[lot] -= size
  owed -= size
}

// What's taken and what's left make up each lot. No due takes more than its size, or from any lot
// that it doesn't name.
pub spec fn is_sound(paid: Paid, lots: [Size], dues: [Due]) -> Bool {
  paid.left.size == lots.size
    and (every i, size in lots { drawn_from(paid.draws, i) + paid.left[i] == size })
    and (every i, due in dues { drawn_for(paid.draws, i) <= due.size })
    and every draw in paid.draws {
      draw.need < dues.size
        and draw.lot < lots.size
        and (dues[draw.need].own == draw.lot or dues[draw.need].others.has(draw.lot))
    }
}

spec fn due_from(dues: [Due], lot: Int) -> Int {
  dues.sum(due => if due.own is some(own) and own == lot { Int(due.size) } else { 0 })
}

spec fn drawn_between(draws: [Draw], need: Int, lot: Int) -> Int {
  draws.sum(draw => if draw.need == need and draw.lot == lot { Int(draw.size) } else { 0 })
}

test "one whose lot has gone doesn't displace one whose lot is there" {
  dues = [Due { size: 4, own: none, others: [0, 1] }, Due { size: 5, own: 0, others: [0, 1] }]
  paid = pay([6, 2], dues)
  expect paid.draws.map(draw => (draw.need, draw.lot, draw.size))
    == [(1, 0, 5), (0, 0, 1), (0, 1, 2)]
  expect paid.left == [0, 0]
}
