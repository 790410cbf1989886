import random
import ./reading { Mark }

// Two islands of 16 pixels, with a gap between them.
const strip = Grid { width: 33, height: 1 }

fn two_islands() -> Islands {
  islands.find(strip, List.filled_by(33, at => if at == 16 { Mark.masked } else { :measured }))
}

fn random_samples(edit rng: random.Rng) -> List<Sample> {
  List.filled_by(33, _ => {
    var sample = Sample { height: 1000.0 * rng.float() }
    for edit term in sample.terms { term = 2.0 * rng.float() - 1.0 }
    sample
  })
}

fn mix(sample: Sample, amounts: Terms) -> F64 {
  var total = 0.0
  for k, amount in amounts { total += amount * sample.terms[k] }
  total
}

test "a mix of the fitted terms is found, however high each island is" (
  seed: u32,
  is_fitted: [Bool; 8],
  lift: i16,
) {
  var rng = random.new(seed), samples = random_samples(edit rng), amounts = [0.0; 8]
  for k, edit amount in amounts {
    if is_fitted[k] { amount = 200.0 * rng.float() - 100.0 }
  }

  for at, edit sample in samples {
    sample.height = mix(sample, amounts) + if at > 16 { F64(lift) } else { 0.0 }
  }

  samples[16].height = F64.nan()
  found = fit(strip, two_islands(), is_fitted, at => samples[at]) else panic("the terms differ")
  for k in 0..8 { expect found[k].is_near(amounts[k], 1e-8) }
}

test "what's left has none of any fitted term" (seed: u32, is_fitted: [Bool; 8]) {
  var rng = random.new(seed)
  samples = random_samples(edit rng)
  amounts = fit(strip, two_islands(), is_fitted, at => samples[at]) else panic("the terms differ")
  for k in 0..8 {
    var product = 0.0
    for island in [samples[..16], samples[17..]] {
      mean = island.sum(sample => sample.height - mix(sample, amounts)) / 16.0
      product += island.sum(
        sample => (sample.height - mix(sample, amounts) - mean) * sample.terms[k]
      )
    }

    expect if is_fitted[k] { product.is_near(0.0, 1e-8) } else { amounts[k] == 0.0 }
  }
}

test "terms are refused for the mix with the least RMS, though each has plenty alone" {
  // The mix (first - second) / sqrt(2) has just this RMS, and each term has one of about 1.
  (rms, is_answered) = each((0.0, false), (0.000_099, false), (0.001_01, true))
  (first, second) = each((0, 1), (7, 2))
  var is_fitted = [false; 8]
  (is_fitted[first], is_fitted[second]) = (true, true)
  amounts = fit(strip, two_islands(), is_fitted, at => {
    var sample = Sample {}
    sample.terms[first] = F64(at % 2 * 2 - 1)
    sample.terms[second] = sample.terms[first] + (2.0).sqrt() * rms * F64(at / 2 % 2 * 2 - 1)
    sample
  })

  expect (amounts is not none) == is_answered
}

test "a term that only differs between islands can't be fitted" {
  is_fitted = [true, false, false, false, false, false, false, false]
  expect fit(strip, two_islands(), is_fitted, at => Sample { terms: [F64(at / 17); 8] }) is none
}

test "nothing can be fitted with no pixels" {
  found = islands.find(strip, List.filled(33, Mark.masked))
  expect fit(strip, found, [each(false, true); 8], _ => Sample {}) is none
}
