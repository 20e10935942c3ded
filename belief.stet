// Weighs where the fault began together with how often it crashes.
//
// A *start* is the position of the first build that has the fault. With n builds there are n + 1
// of them: 0 also covers a fault that's older than every build, and n means that no build has it.
// The fault crashes the builds from the start on, all at one unknown rate. Nothing else crashes any
// build, unless strays are allowed for.

import ./builds { Build }
import ./trials { Runs }

// The rarest crash that's allowed for, as one in this many runs.
pub type Rarity = Int where it >= 2

// A *stray* is a crash that has nothing to do with the fault. They come in one of this many runs.
pub type StrayRarity = Int where 2 <= it <= 1_000_000

// What's believed about one start. If the fault began there, `rate_chances` has the chance of each
// of the `crash_rates`, and `crash_rate` is their mean.
pub data Start { chance: F64, rate_chances: List<F64>, crash_rate: F64 }

// Returns the position of the oldest build that has crashed, or the number of builds if none has.
// Without strays, that's the last start that's still possible.
pub fn last_start(runs: [Runs]) -> Size {
  claim result <= runs.size
  claim every build in 0..result { runs[build].crashes == 0 }
  claim result == runs.size or runs[result].crashes > 0

  runs.find_where(each_runs => each_runs.crashes > 0) else runs.size
}

// Returns the last start that's still possible. With strays, no crash rules one out.
pub fn last_possible_start(runs: [Runs], stray_rarity: StrayRarity?) -> Size {
  claim result <= runs.size
  claim every start in 0..=runs.size {
    (start <= result)
      == (stray_rarity is not none or runs[..start].all(build => build.crashes == 0))
  }

  if stray_rarity is none { last_start(runs) } else { runs.size }
}

// Returns what's believed about each start, given each build's runs.
pub fn weigh(
  builds: [Build],
  runs: [Runs],
  rarity: Rarity,
  stray_rarity: StrayRarity?,
) -> List<Start> {
  proved require runs.size == builds.size >= 1

  claim result.size == builds.size + 1
  claim every start in result { start.rate_chances.size == crash_rates(rarity).size }
  claim every at, start in result {
    if stray_rarity is not none or at <= last_start(runs) {
      start.chance > 0.0
    } else {
      identical(start.chance, 0.0)
    }
  }

  fits = fit_each_start(runs, crash_rates(rarity).map(rate => rate.among_strays(stray_rarity)))
  last = last_possible_start(runs, stray_rarity)

  // Measuring from the best fit keeps the weights from overflowing, or all underflowing.
  var best = fits[last].log_likelihood
  for each_fit in fits[..last] { best = max(best, each_fit.log_likelihood) }

  weights = List.filled_by(last + 1, at => {
    prior_weight(builds, at) * (fits[at].log_likelihood - best).exp()
  })

  total = weights.sum()
  List.filled_by(fits.size, at => Start {
    chance: if at <= last { above_zero(weights[at] / total) } else { 0.0 },
    rate_chances: fits[at].rate_chances,
    crash_rate: fits[at].crash_rate,
  })
}

pub fn chances_of(starts: [Start]) -> List<F64> { starts.map(start => start.chance) }

// Only a crash rules a start out, so a chance that's too small for a float is rounded up.
fn above_zero(chance: F64) -> F64 {
  if chance > F64.smallest_normal() { chance } else { F64.smallest_normal() }
}

// Before any trial, a build is as suspect as the number of days of changes that it brought in. Each
// end also gets a share, since the fault may lie outside the builds. That's never less than the
// average gap, or the dates alone would clear the oldest of a few builds.
fn prior_weight(builds: [Build], start: Size) -> F64 {
  proved require builds.size >= 1

  days = if 0 < start < builds.size {
    days_between(builds[start - 1], builds[start])
  } else {
    shares = (builds.size - 1).clamp(1, max_shares)
    days_between(builds[0], builds[builds.size - 1]) / F64(shares)
  }

  max(days, 1.0)
}

const max_shares = 20

fn days_between(older: Build, newer: Build) -> F64 {
  F64(Int(newer.date.day_number()) - Int(older.date.day_number()))
}

// This is below 1 so that even a build with the fault can always run clean.
pub const highest_rate = 0.95
const rate_step = 0.8

pub data Rate { value: F64, log_of_crash: F64, log_of_clean: F64 }

// With strays, each run of a faulty build is weighed against the same run of a good one, so the
// builds before a start still drop out of its fit. If strays have the chance s, a crash is
// (s + rate * (1 - s)) / s times as likely with the fault, and a clean run is still 1 - rate times.
fn Rate.among_strays(self, stray_rarity: StrayRarity?) -> Rate {
  one_in = stray_rarity else return self
  Rate { ..self, log_of_crash: (@value * F64(one_in - 1)).log1p() }
}

// Returns the rates that are weighed, which all begin equally likely. Each is a fixed fraction of
// the last. Evenly spaced ones would favor frequent crashes, and a search for a rare one would then
// trust its clean runs too soon.
pub fn crash_rates(rarity: Rarity) -> List<Rate> {
  claim result.size >= 1 and result[0].value == 0.95
  claim every at in 1..result.size { result[at].value == result[at - 1].value * 0.8 }

  // They stop at the first that's as rare as the caller allowed for.
  claim every at, rate in result { (rate.value <= 1.0 / F64(rarity)) == (at == result.size - 1) }

  var rates = List<Rate>(), value = highest_rate
  loop {
    rates.push(Rate { value, log_of_crash: value.ln(), log_of_clean: (-value).log1p() })
    if value <= 1.0 / F64(rarity) { return rates }
    value *= rate_step
  }
}

// How well a start explains the runs, over all the rates, and the rates that it implies.
data Fit { log_likelihood: F64, rate_chances: List<F64>, crash_rate: F64 }

// Each start is fitted to the runs of the builds that it says have the fault.
fn fit_each_start(runs: [Runs], rates: [Rate]) -> List<Fit> {
  proved require rates.size >= 1

  claim result.size == runs.size + 1
  claim every each_fit in result { each_fit.rate_chances.size == rates.size }

  var crashes = 0.0, clean = 0.0
  var fits = List.filled(runs.size + 1, fit(crashes, clean, rates))
  for at, build in reverse runs {
    crashes += F64(build.crashes)
    clean += F64(build.clean)
    fits[at] = if build == Runs {} { fits[at + 1] } else { fit(crashes, clean, rates) }
  }

  fits
}

fn fit(crashes: F64, clean: F64, rates: [Rate]) -> Fit {
  proved require rates.size >= 1

  logs = rates.map(rate => crashes * rate.log_of_crash + clean * rate.log_of_clean)
  peak = logs.max() else panic("there's always a rate")
  likelihoods = logs.map(log => (log - peak).exp())
  total = likelihoods.sum()
  rate_chances = likelihoods.map(likelihood => likelihood / total)

  var crash_rate = 0.0
  for at, rate in rates { crash_rate += rate_chances[at] * rate.value }

  Fit { log_likelihood: peak + total.ln(), rate_chances, crash_rate }
}
