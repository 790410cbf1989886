// Fits a mix of terms to some heights, where each island has an unknown height of its own.

import ./grid { Grid }
import ./islands { Islands }

pub const term_count = 8

// A number for each term.
pub type Terms = [F64; term_count]

// The terms' values at a pixel, none of which is far over 1, and the height there.
pub data Sample { terms: Terms = [0.0; term_count], height: F64 = 0.0 }

// Returns the amount of each term that leaves the least sum of squares, with 0 for those that
// aren't fitted. Returns none if the islands' pixels can't tell the fitted terms apart.
pub fn fit(
  grid: Grid,
  found: Islands,
  is_fitted: [Bool; term_count],
  sample_at: fn(Size) -> Sample,
) -> Terms? {
  require found.labels.size == grid.size()
  claim result is none or any label in found.labels { label > 0 }

  pixel_count = found.labels.count(label => label > 0)
  if pixel_count == 0 { return none }

  // Each row has its own sums, since one sum over millions of pixels would lose more to rounding.
  means = means_of(found, at => sample_at(at))
  var equations = Equations {}
  for y in 0..grid.height {
    var row = Equations {}
    for at in y * grid.width..(y + 1) * grid.width {
      label = found.labels[at]
      if label > 0 { row.add(sample_at(at).plus(means[label - 1], -1.0)) }
    }

    equations.merge(row)
  }

  // Every mix has more than that RMS just if the matrix is still positive definite with this much
  // taken off its diagonal.
  if equations.solve(is_fitted, min_rms * min_rms * F64(pixel_count)) is none { return none }
  equations.solve(is_fitted, 0.0)
}

// The least RMS, about the islands' means, of a mix of terms whose amounts' squares sum to 1. The
// limit has to be from 0.0001 to 0.001, and this leaves room for rounding on both sides.
const min_rms = 0.0003

fn Sample.plus(self, other: Sample, times: F64) -> Sample {
  var sum = Sample { terms: @terms, height: @height + times * other.height }
  for k in 0..term_count { sum.terms[k] += times * other.terms[k] }
  sum
}

// Returns each island's mean sample, taking all nine numbers in one pass. It adds them as they are
// and multiplies by 1 / size, so it rounds unlike tilt's `centers_of` and removal's `island_means`.
// Sharing code with either would change the answers' last bits.
fn means_of(found: Islands, sample_at: fn(Size) -> Sample) -> List<Sample> {
  claim result.size == found.count()

  var means = List.filled(found.count(), Sample {}), sizes = List.filled(found.count(), 0.0)
  for at, label in found.labels {
    if label == 0 { continue }
    means[label - 1] = means[label - 1].plus(sample_at(at), 1.0)
    sizes[label - 1] += 1.0
  }

  for i, edit mean in means { mean = Sample {}.plus(mean, 1.0 / sizes[i]) }
  means
}

// The normal equations: the sums of each term times each term, and of each term times the height.
type Equations {
  matrix: [Terms; term_count] = [[0.0; term_count]; term_count],
  right: Terms = [0.0; term_count],
}

fn Equations.add(edit self, sample: Sample) {
  for i in 0..term_count {
    for k in 0..term_count { @matrix[i][k] += sample.terms[i] * sample.terms[k] }
    @right[i] += sample.terms[i] * sample.height
  }
}

fn Equations.merge(edit self, other: Equations) {
  for i in 0..term_count {
    for k in 0..term_count { @matrix[i][k] += other.matrix[i][k] }
    @right[i] += other.right[i]
  }
}

// Solves for the fitted terms by Gauss-Jordan elimination, with `shift` taken off the diagonal.
// Returns none unless that matrix is positive definite, which is when every pivot is positive.
fn Equations.solve(self, is_fitted: [Bool; term_count], shift: F64) -> Terms? {
  var matrix = @matrix, right = @right
  for i in 0..term_count { matrix[i][i] -= shift }

  for pivot in 0..term_count {
    if not is_fitted[pivot] { continue }
    if not (matrix[pivot][pivot] > 0.0) { return none }
    for i in 0..term_count {
      if i == pivot { continue }
      factor = matrix[i][pivot] / matrix[pivot][pivot]
      for k in 0..term_count { matrix[i][k] -= factor * matrix[pivot][k] }
      right[i] -= factor * right[pivot]
    }
  }

  var amounts = [0.0; term_count]
  for i in 0..term_count {
    if is_fitted[i] { amounts[i] = right[i] / matrix[i][i] }
  }

  amounts
}
