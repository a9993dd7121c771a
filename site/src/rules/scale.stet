// A number line for the precedents. Its marks are the round amounts, evenly spaced, since the step
// from 5,000 to 10,000 matters as much as the one from 50,000 to 100,000.
import ./amounts { cash_amounts }

// Any more of them, and their labels would touch on a phone.
const max_round_marks = 6

pub type Scale { pub readonly marks: List<Int> }

// The line spans the points with a round amount to spare at each end, and marks each of `named`.
pub fn Scale.new(points: [Int], named: [Int]) -> Scale {
  everything = points + named
  ladder = cash_amounts.map(amount => Int(amount)).sorted()
  least = everything.min() else 0
  most = everything.max() else 0
  low = ladder.last_where(amount => amount < least) else least
  high = ladder.first_where(amount => amount > most) else most
  round = ladder.filter(amount => low < amount < high)

  // A third named amount takes the place of a round one.
  room = max_round_marks - (if Set.of(named).size > 2 { 1 } else { 0 })

  var marks = Set.of([low, high] + named)
  stride = round.size / (room - 1) + 1
  for i, amount in round {
    if i % stride == stride - 1 { marks.add(amount) }
  }

  var ordered = List<Int>()
  for mark in marks { ordered.push(mark) }
  Scale { marks: ordered.sorted() }
}

// Each mark is in the middle of an equal share of the width.
pub fn Scale.percent(self, amount: Int) -> F64 {
  100.0 * (@steps_to(amount) + 0.5) / F64(@marks.size)
}

fn Scale.steps_to(self, amount: Int) -> F64 {
  above = @marks.find_where(mark => mark > amount) else return F64(@marks.size - 1)
  if above == 0 { return 0.0 }
  (low, high) = (@marks[above - 1], @marks[above])
  F64(above - 1) + F64(amount - low) / F64(high - low)
}
