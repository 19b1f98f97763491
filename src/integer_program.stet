// Finds the greatest list of whole numbers that keeps some linear constraints. Lists are compared
// like words in a dictionary, so the first number matters most.
//
// This is Gomory's method of cutting planes, on the lexicographic dual simplex method, in exact
// fractions. It begins with every number at its top, and each step goes down no further than one
// constraint demands. So no solution is ever greater than the point that it has reached. If that
// point keeps every constraint but has a fraction, the step is to a cut: a new constraint that the
// point breaks, and that every whole solution keeps.

// The numbers at the positions in `added`, less those in `subtracted`, come to no more than this.
// It isn't negative, so a list of zeros is always a solution.
pub data Constraint { added: List<Size> = [], subtracted: List<Size> = [], at_most: Size = 0 }

// The search used up the work that it was allowed, or its fractions outgrew 32 bits.
pub data GaveUp {}

// Each number is between 0 and its top. Returns none, and often much sooner, if the solution's
// first numbers are no greater than `to_beat`. Work is counted in the numbers that are read.
pub fn greatest(
  tops: [Size],
  constraints: [Constraint],
  to_beat: [Size],
  max_work: Int,
) -> List<Size>? fails GaveUp {
  all = bounds(tops) + constraints
  var corner = Corner.new(tops), work = 0
  loop {
    divisor = Int(corner.point.divisor)
    values = corner.point.numerators(tops.size)
    if values[..to_beat.size] <= to_beat.map(number => number * divisor)[..] { return none }

    if all.find_where(constraint => constraint.slack(values, divisor) < 0) is some(at) {
      work += at + corner.step(all[at].slack(values, divisor), corner.rates(all[at]))
    } else if values.find_where(value => value % divisor != 0) is some(at) {
      work += all.size + corner.step(-(values[at] % divisor), corner.rates_of_cut(at))
    } else {
      return values.map(value => Size(value / divisor))
    }

    if work > max_work { fail GaveUp {} }
  }
}

fn bounds(tops: [Size]) -> List<Constraint> {
  List.filled_by(tops.size, at => Constraint { subtracted: [at] })
    + List.filled_by(tops.size, at => Constraint { added: [at], at_most: tops[at] })
}

// How far the point is within the constraint, over the same divisor. It's negative if it's outside.
fn Constraint.slack(self, values: [Int], divisor: Int) -> Int {
  @at_most * divisor - @added.sum(at => values[at]) + @subtracted.sum(at => values[at])
}

// Every whole solution is the point, plus a whole multiple of each edge that isn't negative. Every
// edge leads down, since its first entry is negative.
type Corner { point: Vector, edges: List<Vector> }

fn Corner.new(tops: [Size]) -> Corner {
  Corner {
    point: Vector.reduced(List.filled_by(tops.size, at => (Size(at), Int(tops[at]))), 1),
    edges: List.filled_by(tops.size, at => Vector.reduced([(at, -1)], 1)),
  }
}

// How much slack the constraint gains along each edge, over that edge's divisor.
fn Corner.rates(self, constraint: Constraint) -> List<i32> {
  var weights = List.filled(@edges.size, 0)
  for at in constraint.added { weights[at] -= 1 }
  for at in constraint.subtracted { weights[at] += 1 }
  @edges.map(edge => narrow(edge.entries.sum(entry => weights[entry.at] * entry.numerator)))
}

// The number at this position has to lose its fraction, and only the edges' fractions can take it.
fn Corner.rates_of_cut(self, at: Size) -> List<i32> {
  falls = @rates(Constraint { added: [at] })
  List.filled_by(falls.size, edge => i32(Int(falls[edge]).floor_mod(@edges[edge].divisor)))
}

// Moves to where a broken constraint is just kept, by the edge that gives up least on the way, and
// turns the other edges to run along that constraint. Returns the work that this took.
fn Corner.step(edit self, slack: Int, rates: [i32]) -> Int {
  var gentlest: Size? = none
  for at, rate in rates {
    if rate <= 0 { continue }
    if gentlest is some(best) and not is_above(@edges[at], rate, @edges[best], rates[best]) {
      continue
    }

    gentlest = at
  }

  chosen = gentlest else panic("some edge leads to the list of zeros, which is a solution")
  way = copy @edges[chosen]
  @point = @point.moved_along(way, narrow(slack), rates[chosen])
  var work = @edges.size
  for at, edit edge in @edges {
    if at == chosen {
      edge = Vector.reduced(way.entries.map(entry => (entry.at, Int(entry.numerator))), rates[at])
    } else if rates[at] != 0 {
      edge = edge.moved_along(way, rates[at], rates[chosen])
      work += edge.entries.size + way.entries.size
    }

    work += edge.entries.size
  }

  work
}

// Whether `a` gives up less than `b` for each unit of slack that it gains.
fn is_above(a: Vector, a_rate: i32, b: Vector, b_rate: i32) -> Bool {
  if a.entries[0].at != b.entries[0].at { return a.entries[0].at > b.entries[0].at }
  difference(a, b_rate, b, a_rate)[0].1 > 0
}

// Fractions with one divisor. Most are 0, so only the others are kept, in the order of position.
type Vector { entries: List<Entry>, divisor: i32 }

type Entry { at: Size, numerator: i32 }

fn Vector.reduced(numerators: [(Size, Int)], divisor: Int) -> Vector {
  var common = divisor
  for (_, numerator) in numerators {
    if common > 1 { common = common.gcd(numerator) }
  }

  Vector {
    entries: numerators.map(((at, numerator)) => Entry {
      at,
      numerator: narrow(numerator / common),
    }),
    divisor: narrow(divisor / common),
  }
}

fn Vector.numerators(self, size: Size) -> List<Int> {
  var all = List.filled(size, 0)
  for entry in @entries { all[entry.at] = entry.numerator }
  all
}

// Adds just enough of the edge to cancel this vector's own slack.
fn Vector.moved_along(self, edge: Vector, slack: i32, edge_rate: i32) -> Vector {
  Vector.reduced(difference(self, edge_rate, edge, slack), Int(@divisor) * edge_rate)
}

// The numerators of `a` times one number, less those of `b` times another, without the zeros.
fn difference(a: Vector, a_times: i32, b: Vector, b_times: i32) -> List<(Size, Int)> {
  var result = List<(Size, Int)>(), next = 0
  result.reserve(a.entries.size + b.entries.size)
  for entry in a.entries {
    var value = Int(entry.numerator) * a_times
    while b.entries.get(next) is some(other) and other.at <= entry.at {
      part = Int(other.numerator) * b_times
      if other.at == entry.at { value -= part } else { result.push((other.at, -part)) }
      next += 1
    }

    if value != 0 { result.push((entry.at, value)) }
  }

  for other in b.entries[next..] { result.push((other.at, -Int(other.numerator) * b_times)) }
  result
}

// Numbers are stored in 32 bits, so that their products always fit in an Int.
fn narrow(number: Int) -> i32 { i32.of(number) else fail GaveUp {} }
