import random { Rng }

const unlimited = Int.max_value()

// Any two of three numbers come to no more than this. Fractions would give each a half of it.
fn pairs_within(at_most: Size, first: Size) -> List<Constraint> {
  [(0, 1), (1, 2), (0, 2)].map(((a, b)) => Constraint { added: [first + a, first + b], at_most })
}

test "the first number matters most" {
  expect greatest([3, 9, 9], pairs_within(5, 0), [0], unlimited) == [3, 2, 2]
}

test "a half is never rounded into a solution, however large the numbers are" {
  odd = each(1, 36_001)
  total = Constraint { added: [0], subtracted: [1, 2, 3] }
  half = odd / 2
  expect greatest([3 * odd, odd, odd, odd], pairs_within(odd, 1) + [total], [0], unlimited)
    == [3 * half + 1, half + 1, half, half]
}

test "there's no answer unless it beats the one that's given" {
  expect greatest([3, 9, 9], pairs_within(5, 0), [3, 2], unlimited) is none
  expect greatest([3, 9, 9], pairs_within(5, 0), [3, 1], unlimited) == [3, 2, 2]
}

test "the search gives up rather than pass its limit on work, or overflow" {
  expect greatest([3, 9, 9], pairs_within(5, 0), [0], 1) fails GaveUp {}
  expect greatest([1 << 31], [], [0], unlimited) fails GaveUp {}
}

// A position may be listed more than once, which makes fractions common.
fn drawn_constraint(edit rng: Rng) -> Constraint {
  Constraint {
    added: List.filled_by(rng.between(1, 6), _ => Size(rng.below(4))),
    subtracted: List.filled_by(rng.below(4), _ => Size(rng.below(4))),
    at_most: rng.below(9),
  }
}

test "the answer is the greatest that trying every list finds" (seed: u64) {
  var rng = random.new(seed)
  tops = List.filled_by(4, _ => Size(rng.below(5)))
  constraints = List.filled_by(rng.between(1, 6), _ => drawn_constraint(edit rng))
  to_beat = List.filled_by(rng.between(1, 4), _ => Size(rng.below(3)))

  solutions = List
    .filled_by(625, digits => [125, 25, 5, 1].map(place => Size(digits / place % 5)))
    .filter(numbers => every at, number in numbers { number <= tops[at] })
    .filter(numbers => constraints.all(rule => {
      rule.added.sum(at => numbers[at]) <= rule.at_most + rule.subtracted.sum(at => numbers[at])
    }))

  best = solutions[solutions.size - 1]
  expect greatest(tops, constraints, to_beat, unlimited)
    == if best[..to_beat.size] > to_beat[..] { best } else { none }
}
