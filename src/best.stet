// Finds the best totals where chains branch, since trading a day at a time can miss them there.
// Under `one_case`, counts that share their days are such a branch to every other case.
//
// Days that the same cases are eligible for are of one kind, and only how many of each kind a case
// gets can matter. So each case gets one run of each kind's days, and rivals' runs come one after
// another. Choosing their lengths is an integer program, whose size doesn't grow with the stays'.
import graph { Graph }
import ./docket { CreditOrder }
import ./integer_program { Constraint, GaveUp }
import ./ledger { Ledger, Limits }

// Up to this many sentences, the search goes on until it's done.
const always_searched = 8

// With more, it stops after a second or two. A limit on time would make answers vary by machine.
const usual_max_work = 250_000_000

// Leaves the ledger with the best totals, or returns false if it couldn't make sure of them. Cases
// that have them already keep their days. Every case must have had its turn to trade.
pub fn improve(edit ledger: Ledger, order: CreditOrder, max_work: Int = usual_max_work) -> Bool {
  claim ledger.limits == old ledger.limits

  var is_known_best = true
  for cases in contests(ledger.limits, order) {
    // Along a single chain, the trades miss nothing.
    if cases.all(a => cases.all(b => a == b or ledger.limits.is_rival[a][b])) { continue }
    better = better_days(ledger, cases, max_work) catch GaveUp(_) {
      is_known_best = false
      continue
    }

    if better is some(days) { reassign(edit ledger, cases, days) }
  }

  is_known_best
}

// The cases that could get a day, in groups with no rivals outside them. Each is in credit order.
fn contests(limits: Limits, order: CreditOrder) -> List<List<Size>> {
  cases = order.turns(limits.terms.size).filter(case => most_days(limits, case) > 0)
  connected(cases, (a, b) => limits.is_rival[a][b])
}

// What a case would get if it had no rivals.
fn most_days(limits: Limits, case: Size) -> Size {
  min(limits.terms[case], limits.is_eligible.count(row => row[case]))
}

// Groups the items that are linked, directly or not, and otherwise keeps their order.
fn connected(items: [Size], is_linked: fn(Size, Size) -> Bool) -> List<List<Size>> {
  links = List.filled_by(items.size, a => {
    List.filled_by(a, b => b).filter(b => is_linked(items[a], items[b]))
  })

  Graph.of_lists(links).connected_components().to_lists().map(group => group.map(at => items[at]))
}

// The days of each of these cases under the best totals, or none if they have those totals now.
fn better_days(ledger: Ledger, cases: [Size], max_work: Int) -> List<List<Size>>? fails GaveUp {
  totals = cases.map(case => ledger.totals[case])
  most = cases.map(case => most_days(ledger.limits, case))
  if totals == most { return none }

  program = Program.of(ledger.limits, cases)
  allowed = if cases.size <= always_searched { Int.max_value() } else { max_work }
  program.days_in(try program.solve(most, totals, allowed))
}

// The integer program for one contest. Its numbers are the cases' totals in the order of their
// turns, then each run's length, and then each run's days onward. So the totals matter most, and of
// the ways to reach them, it prefers a case's earliest kinds.
type Program {
  limits: read Limits,
  case_count: Size,
  kinds: List<List<Size>>,  // The days of each kind.
  runs: List<Run>,          // By turn, and then by kind.
}

// A case's share of one kind of day. `turn` is its position in its contest.
type Run { case: Size, turn: Size, kind: Size }

fn Program.of(limits: Limits, cases: [Size]) -> Program {
  kinds = kinds_of_day(limits, cases)
  var runs = List<Run>()
  for turn, case in cases {
    for kind, days in kinds {
      if limits.is_eligible[days[0]][case] { runs.push(Run { case, turn, kind }) }
    }
  }

  Program { limits, case_count: cases.size, kinds, runs }
}

// Groups the days by which of these cases are eligible for them, in the order of their first days.
fn kinds_of_day(limits: Limits, cases: [Size]) -> List<List<Size>> {
  List
    .filled_by(limits.is_eligible.size, day => Size(day))
    .group_by(day => cases.map(case => limits.is_eligible[day][case]))
    .values()
}

// Where the run's length is among the numbers.
fn Program.length(self, run: Size) -> Size { @case_count + run }

// Where the count of its kind's days from its first on is. The more, the earlier the run begins.
fn Program.days_onward(self, run: Size) -> Size { @case_count + @runs.size + run }

// No total is above `most`. Returns none if the best totals are no better than `to_beat`.
fn Program.solve(self, most: [Size], to_beat: [Size], max_work: Int) -> List<Size>? fails GaveUp {
  // Each run takes a step, and each step reads every run, so a huge program needn't even be built.
  if @runs.size > max_work / @runs.size { fail GaveUp {} }

  sizes = @runs.map(run => Size(@kinds[run.kind].size))
  constraints = @totals_add_up() + @rivals_take_turns()
  integer_program.greatest(most + sizes + sizes, constraints, to_beat, max_work)
}

// Reads a solution back, as the days of each case in turn.
fn Program.days_in(self, solution: [Size]) -> List<List<Size>> {
  var days = List.filled(@case_count, List<Size>())
  for at, run in @runs {
    onward = @kinds[run.kind].last_items(solution[@days_onward(at)])
    days[run.turn].extend(onward[..solution[@length(at)]])
  }

  days
}

fn Program.totals_add_up(self) -> List<Constraint> {
  var lengths = List.filled(@case_count, List<Size>())
  for at, run in @runs { lengths[run.turn].push(@length(at)) }

  var constraints = List<Constraint>()
  for turn, parts in lengths {
    constraints.push(Constraint { added: [turn], subtracted: parts })
    constraints.push(Constraint { added: parts, subtracted: [turn] })
  }

  constraints
}

// Within a kind, each run ends before its rivals' runs begin, or else by the kind's last day.
fn Program.rivals_take_turns(self) -> List<Constraint> {
  var constraints = List<Constraint>()
  for _, of_kind in List.filled_by(@runs.size, at => Size(at)).group_by(at => @runs[at].kind) {
    queue = @in_sequence(of_kind)
    for place, run in queue {
      length = @length(run)
      onward = @days_onward(run)
      next = @next_rivals(run, queue[place + 1..])
      if next.is_empty() {
        constraints.push(Constraint { added: [length], subtracted: [onward] })
      }

      for later in next {
        constraints.push(Constraint { added: [length, @days_onward(later)], subtracted: [onward] })
      }
    }
  }

  constraints
}

// Fixing the order of the runs loses nothing, provided that a run only ever waits for its own
// rivals: if A is a rival before B, and B before C, then A and C have to be rivals. That's so along
// chains, in either credit order, and under `one_case` once the counts that share are side by side.
fn Program.in_sequence(self, runs: [Size]) -> List<Size> {
  connected(runs, (a, b) => not @are_rivals(a, b)).join([])
}

// The run's rivals among those behind it. One that has to wait for another of these is left out,
// since it needs no constraint of its own.
fn Program.next_rivals(self, run: Size, behind: [Size]) -> List<Size> {
  var next = List<Size>()
  for later in behind {
    if @are_rivals(later, run) and not next.any(other => @are_rivals(later, other)) {
      next.push(later)
    }
  }

  next
}

fn Program.are_rivals(self, a: Size, b: Size) -> Bool {
  @limits.is_rival[@runs[a].case][@runs[b].case]
}

fn reassign(edit ledger: Ledger, cases: [Size], days: [List<Size>]) {
  claim ledger.limits == old ledger.limits

  for day in 0..ledger.holders.size {
    for case in cases {
      if ledger.holders[day].has(case) { ledger.withdraw(case, day) }
    }
  }

  for turn, case in cases {
    for day in days[turn] {
      if not (ledger.has_room(case) and ledger.is_open(case, day)) {
        panic("the integer program keeps the rules of credit")
      }

      ledger.credit(case, day)
    }
  }
}
