// Fits a cost to each part by least squares, so that a changeover takes the sum of its parts'
// costs. The costs are exact fractions, so no tolerance decides what can be told apart.
import ./kinds { Part, Parts }
import ./separability { has_all_occurred, is_determined, keeps_together }

pub data Minutes { work: Int, waiting: Int, trial: Int }

pub fn Minutes.total(self) -> Int { @work + @waiting + @trial }

// One changeover. It has no closed minutes, so those can't sway a cost.
pub data Sample { kind: Parts, minutes: Minutes }

// `error` is the total's standard error, or none if there are too few samples to say.
pub data Estimate { minutes: Minutes, error: F64? }

// The costs are only one of the answers that fit equally well, so they're private, and `estimate`
// gives just the sums on which all those answers agree.
pub type Fit {
  pub readonly seen: List<Parts>,
  columns: List<Part>,  // the parts that have a cost here, none of which follows from the others
  matrix: List<List<i128>>,  // how often each two columns occurred together
  divisor: i128,  // the matrix's determinant, by which each cost below is to be divided
  work: List<i128>,
  waiting: List<i128>,
  trial: List<i128>,
  variance: F64?,
}

pub fn Fit.new(samples: [Sample]) -> Fit {
  claim every kind: Parts {
    result.seen.has(kind) == samples.any(sample => sample.kind == kind)
  }

  var seen = List<Parts>(), columns = List<Part>()
  for sample in samples { seen.push_unique(sample.kind) }
  for part in Part.all {
    columns.push(part)
    if determinant(pair_counts(columns, samples)) == 0 { _ = columns.pop() }
  }

  matrix = pair_counts(columns, samples)
  fit = Fit {
    seen,
    columns,
    matrix,
    divisor: determinant(matrix),
    work: solve(matrix, sums(columns, samples, minutes => minutes.work)),
    waiting: solve(matrix, sums(columns, samples, minutes => minutes.waiting)),
    trial: solve(matrix, sums(columns, samples, minutes => minutes.trial)),
    variance: none,
  }

  Fit { ..fit, variance: fit.variance_of(samples) }
}

// What these parts cost together, or none if the samples don't determine that.
pub fn Fit.estimate(self, parts: Parts) -> Estimate? {
  claim if result is not none {
    keeps_together(parts, @seen) and has_all_occurred(parts, @seen)
  }

  claim if @seen.has(parts) { result is not none }

  if not is_determined(parts, @seen) { return none }

  // Running totals are rounded, so that the three add up to the nearest minute of the whole.
  chosen = @choose(parts)
  (work, waiting, trial) = (dot(chosen, @work), dot(chosen, @waiting), dot(chosen, @trial))
  minutes = Minutes {
    work: @round(work),
    waiting: @round(work + waiting) - @round(work),
    trial: @round(work + waiting + trial) - @round(work + waiting),
  }

  leverage = F64(dot(chosen, solve(@matrix, chosen))) / F64(@divisor)
  Estimate { minutes, error: @variance.map(variance => (variance * leverage).sqrt()) }
}

fn Fit.variance_of(self, samples: [Sample]) -> F64? {
  if samples.size <= @columns.size { return none }
  var squares = 0.0
  for sample in samples {
    chosen = @choose(sample.kind)
    fitted = dot(chosen, @work) + dot(chosen, @waiting) + dot(chosen, @trial)
    squares += (F64(sample.minutes.total()) - F64(fitted) / F64(@divisor)).powi(2)
  }

  squares / F64(samples.size - @columns.size)
}

fn Fit.choose(self, parts: Parts) -> List<i128> { @columns.map(part => i128(Int(parts.has(part)))) }

fn Fit.round(self, scaled: i128) -> Int { Int((2 * scaled + @divisor).floor_div(2 * @divisor)) }

fn pair_counts(columns: [Part], samples: [Sample]) -> List<List<i128>> {
  columns.map(
    a => columns.map(b => i128(samples.count(each => each.kind.has(a) and each.kind.has(b))))
  )
}

fn sums(columns: [Part], samples: [Sample], pick: fn(Minutes) -> Int) -> List<i128> {
  columns.map(part => i128(samples.sum(each => if each.kind.has(part) {
    pick(each.minutes)
  } else {
    0
  })))
}

fn dot(a: [i128], b: [i128]) -> i128 {
  var total: i128 = 0
  for at, value in a { total += value * b[at] }
  total
}

// Cramer's rule for a symmetric matrix, without the division by its determinant.
fn solve(matrix: [List<i128>], right: [i128]) -> List<i128> {
  List.filled_by(matrix.size, at => {
    var replaced = copy matrix
    replaced[at] = copy right
    determinant(replaced)
  })
}

// The matrix has at most four rows.
fn determinant(matrix: [List<i128>]) -> i128 {
  if matrix.is_empty() { return 1 }
  var total: i128 = 0
  for at, value in matrix[0] {
    term = value * determinant(matrix[1..].map(row => row[..at] + row[at + 1..]))
    total += if at % 2 == 0 { term } else { -term }
  }

  total
}
