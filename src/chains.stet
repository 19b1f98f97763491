// Which sentences run one after another. A case is known here by its position in the docket.
import ./docket { Case, SharedCredit }

// Whether `later` is consecutive to `earlier`, directly or through other sentences.
pub spec fn follows(cases: [Case], later: Int, earlier: Int) -> Bool {
  decreases later

  0 <= earlier < later < cases.size and any link in 0..later {
    is_consecutive(cases[later], cases[link]) and (link == earlier or follows(cases, link, earlier))
  }
}

// An entry's own number names its case only if it has no `count_of`.
pub spec fn are_counts_of_one_case(a: Case, b: Case) -> Bool {
  match (a.count_of, b.count_of) {
    (some(first), some(second)) => first == second
    (some(name), none) => name == b.number
    (none, some(name)) => name == a.number
    (none, none) => a.number == b.number
  }
}

// Two cases are rivals if they can't both be credited with the same day. Along a chain, even the
// counts of one case can't.
pub spec fn are_rivals(cases: [Case], rule: SharedCredit, a: Int, b: Int) -> Bool {
  follows(cases, a, b)
    or follows(cases, b, a)
    or (rule is :one_case and a != b and not are_counts_of_one_case(cases[a], cases[b]))
}

// The two lists have the same cases, counts, terms and chains, whatever they say about carrying.
pub spec fn has_same_sentences(a: [Case], b: [Case]) -> Bool {
  a.size == b.size and every at, case in a {
    case.number == b[at].number
      and case.count_of == b[at].count_of
      and case.sentence?.term == b[at].sentence?.term
      and case.sentence?.consecutive_to == b[at].sentence?.consecutive_to
  }
}

pub proof fn same_chains(a: [Case], b: [Case], later: Int, earlier: Int) {
  require has_same_sentences(a, b)
  decreases later
  claim follows(a, later, earlier) == follows(b, later, earlier)

  if 0 <= later < a.size {
    prove every link in 0..later {
      follows(a, link, earlier) == follows(b, link, earlier)
        and is_consecutive(a[later], a[link]) == is_consecutive(b[later], b[link])
    } by {
      same_chains(a, b, link, earlier)
    }
  }
}

pub fn is_consecutive(later: Case, earlier: Case) -> Bool {
  // The claims about chains and end dates call this too, so it needs a claim of its own.
  claim if later.sentence is some(imposed) {
    result == any number in imposed.consecutive_to { number == earlier.number }
  } else {
    not result
  }

  later.sentence is some(sentence) and sentence.consecutive_to.has(earlier.number)
}

// The cases that this one's sentence is directly consecutive to.
pub fn links(cases: [Case], later: Size) -> List<Size> {
  require later < cases.size
  claim every link in result { link < later and is_consecutive(cases[later], cases[link]) }
  claim every link in 0..later {
    if is_consecutive(cases[later], cases[link]) { result.has(link) }
  }

  var found = List<Size>()
  for link in 0..later {
    if is_consecutive(cases[later], cases[link]) { found.push(link) }
  }

  found
}

pub fn rival_table(cases: [Case], rule: SharedCredit) -> List<List<Bool>> {
  claim result.size == cases.size
  claim every a, row in result {
    row.size == cases.size and every b in 0..cases.size { row[b] == are_rivals(cases, rule, a, b) }
  }

  is_after = follows_table(cases)
  List.filled_by(cases.size, a => List.filled_by(cases.size, b => {
    is_after[a][b]
      or is_after[b][a]
      or (rule is :one_case and cases[a].case_name() != cases[b].case_name())
  }))
}

pub spec fn tabulates_follows(rows: [List<Bool>], cases: [Case]) -> Bool {
  every later, row in rows {
    row.size == cases.size
      and every earlier in 0..cases.size { row[earlier] == follows(cases, later, earlier) }
  }
}

pub fn follows_table(cases: [Case]) -> List<List<Bool>> {
  claim result.size == cases.size and tabulates_follows(result, cases)

  var rows = List<List<Bool>>()
  for later in 0..cases.size {
    // A sentence only follows those above it, and their rows are already complete.
    invariant rows.size == later and tabulates_follows(rows, cases)

    direct = links(cases, later)
    row = List.filled_by(cases.size, earlier => {
      direct.any(link => link == earlier or rows[link][earlier])
    })

    rows.push(row)
  }

  rows
}
