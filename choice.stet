// Chooses the trial that's expected to say the most, per minute, about where the fault began.
//
// A build is fetched once and may be run many times. If one run had to pay for the whole fetch, a
// search for a rare crash would stay on a poor build for hours to save a short download. So what's
// compared is plans, each of which runs one build until it crashes or reaches a limit.

import math
import ./belief { Rarity, Start, StrayRarity, crash_rates }

// The build to try next. The other fields describe the plan that made it the best, but the caller
// needn't keep to that, and should ask again after each run.
pub data Suggestion {
  build: Size,
  // The plan is to run the build until it crashes, or has run this many times.
  max_runs: Int,
  // What learning whether it crashes is expected to reveal. One bit would halve the suspects.
  bits: F64,
  // How long the fetch and the runs are expected to take, or the largest float if it's longer.
  minutes: F64,
}

// `merit` is the square root of the bits per minute, which fits in a float whatever the costs are.
pub data Plan { suggestion: Suggestion, merit: F64 }

spec fn Plan.is_for(self, build: Int, max_runs: Int) -> Bool {
  @suggestion.build == build and @suggestion.max_runs == max_runs
}

// Returns the best plan for a usable build.
pub fn best_plan(plans: [Plan], usable: [Bool]) -> Plan? {
  proved require every plan in plans { plan.suggestion.build < usable.size }
  proved require is_in_tie_order(plans)

  claim (result is none) == every plan in plans { not usable[plan.suggestion.build] }
  claim if result is some(best) { is_best(best, plans, usable) }

  var best: Plan? = none
  for plan in plans {
    if not usable[plan.suggestion.build] { continue }
    if best is not some(leader) or plan.merit > leader.merit { best = plan }
  }

  best
}

pub spec fn is_best(best: Plan, plans: [Plan], usable: [Bool]) -> Bool {
  usable.get(best.suggestion.build) == true
    and (any plan in plans { identical(plan, best) })
    and every plan in plans {
      not (usable.get(plan.suggestion.build) == true and beats(plan, best))
    }
}

spec fn beats(plan: Plan, other: Plan) -> Bool {
  plan.merit > other.merit
    or (plan.merit == other.merit and wins_a_tie(plan.suggestion, other.suggestion))
}

// Ties go to the shorter plan, and then to the older build.
spec fn wins_a_tie(plan: Suggestion, other: Suggestion) -> Bool {
  plan.max_runs < other.max_runs or (plan.max_runs == other.max_runs and plan.build < other.build)
}

spec fn is_in_tie_order(plans: [Plan]) -> Bool {
  every later in 0..plans.size {
    every earlier in 0..later {
      wins_a_tie(plans[earlier].suggestion, plans[later].suggestion)
    }
  }
}

// A plan needs no more runs than the rarest crash takes. With strays, one that's long enough for 64
// of them is sure to crash in any build, and so teaches nothing.
fn longest_plan(rarity: Rarity, stray_rarity: StrayRarity?) -> Int {
  if stray_rarity is some(one_in) { min(rarity, 64 * one_in) } else { rarity }
}

// Returns each build's plans for 1, 2, 4 and so on runs, up to the longest that's of use.
pub fn all_plans(
  starts: [Start],
  rarity: Rarity,
  stray_rarity: StrayRarity?,
  fetch_minutes: [F64],
  run_minutes: F64,
) -> List<Plan> {
  proved require starts.size == fetch_minutes.size + 1
  proved require every start in starts { start.rate_chances.size == crash_rates(rarity).size }

  claim every plan in result { plan.suggestion.build < fetch_minutes.size }
  claim result.size >= fetch_minutes.size
  claim is_in_tie_order(result)

  // Each build has a plan for one run, and each plan has one that's twice as long, up to the limit.
  claim every build in 0..fetch_minutes.size { result[build].is_for(build, 1) }
  claim if stray_rarity is some(one_in) and 64 * one_in < rarity {
    doubles_up_to(result, fetch_minutes.size, 64 * one_in)
  } else {
    doubles_up_to(result, fetch_minutes.size, rarity)
  }

  // A plan stops at a crash of either kind, so a faulty build's rates take in the strays.
  stray_rate = if stray_rarity is some(one_in) { 1.0 / F64(one_in) } else { 0.0 }
  rates = crash_rates(rarity).map(rate => rate.value + (1.0 - rate.value) * stray_rate)
  var max_runs = 1
  var plans = plans_for(max_runs, starts, rates, stray_rate, fetch_minutes, run_minutes)
  while max_runs <= longest_plan(rarity, stray_rarity) / 2 {
    invariant doubles_up_to(plans, fetch_minutes.size, max_runs)
    invariant every at, plan in plans {
      if at + fetch_minutes.size >= plans.size {
        plan.is_for(at + fetch_minutes.size - plans.size, max_runs)
      } else {
        2 * plan.suggestion.max_runs <= max_runs
      }
    }

    max_runs *= 2
    plans.append(plans_for(max_runs, starts, rates, stray_rate, fetch_minutes, run_minutes))
  }

  plans
}

spec fn doubles_up_to(plans: [Plan], build_count: Size, limit: Int) -> Bool {
  every at, plan in plans {
    Suggestion { build, max_runs, .. } = plan.suggestion
    longer = at + build_count
    1 <= max_runs <= limit
      and if 2 * max_runs <= limit {
        longer < plans.size and plans[longer].is_for(build, 2 * max_runs)
      }
  }
}

// Returns a plan for each build. Its bits are the mutual information between the start and whether
// the build crashes: how unsure that is now, less how unsure it would be if the start were known.
//
// What a run says about the rate counts only as far as it bears on the start. Otherwise the search
// would keep running a build that it already has, just to measure the rate.
fn plans_for(
  max_runs: Int,
  starts: [Start],
  rates: [F64],
  stray_rate: F64,
  fetch_minutes: [F64],
  run_minutes: F64,
) -> List<Plan> {
  proved require starts.size == fetch_minutes.size + 1
  proved require every start in starts { start.rate_chances.size == rates.size }

  claim result.size == fetch_minutes.size
  claim every build, plan in result { plan.is_for(build, max_runs) }

  // For a faulty build at each rate, the chance of a crash within the limit, and the runs it takes.
  crash_by_rate = rates.map(rate => chance_of_a_crash(rate, max_runs))
  runs_by_rate = List.filled_by(rates.size, at => crash_by_rate[at] / rates[at])

  // The same for a good build, which only a stray can crash.
  crash_if_good = chance_of_a_crash(stray_rate, max_runs)
  noise_if_good = entropy(crash_if_good)
  runs_if_good = if stray_rate > 0.0 { crash_if_good / stray_rate } else { F64(max_runs) }

  // A build is faulty under the starts at or before it, so these sums run along with the builds.
  var faulty_chance = 0.0, faulty_crash = 0.0, faulty_noise = 0.0, faulty_runs = 0.0
  var plans = List<Plan>()
  for build, fetch in fetch_minutes {
    start = starts[build]
    crash_if_started = math.dot(start.rate_chances, crash_by_rate)
    faulty_chance += start.chance
    faulty_crash += start.chance * crash_if_started
    faulty_noise += start.chance * entropy(crash_if_started)
    faulty_runs += start.chance * math.dot(start.rate_chances, runs_by_rate)

    // Rounding can take the difference just below 0.
    good_chance = max(1.0 - faulty_chance, 0.0)
    crash_chance = faulty_crash + good_chance * crash_if_good
    noise = faulty_noise + good_chance * noise_if_good
    runs = faulty_runs + good_chance * runs_if_good

    bits = unless_rounding(entropy(crash_chance) - noise, crash_chance, starts.size)
    minutes = min(fetch + runs * run_minutes, F64.max_value())
    plans.push(Plan {
      suggestion: Suggestion { build, max_runs, bits, minutes },
      merit: root_of_bits_per_minute(bits, fetch, runs, run_minutes),
    })
  }

  plans
}

fn chance_of_a_crash(rate: F64, runs: Int) -> F64 { -(F64(runs) * (-rate).log1p()).expm1() }

// A build with nothing to tell gets about 1e-15 bits from rounding, and would win if it were cheap
// enough to run. Each start adds a relative error to the chance of a crash, and a tiny absolute one
// if its own chance was rounded up.
fn unless_rounding(bits: F64, crash_chance: F64, start_count: Size) -> F64 {
  error = F64(start_count) * (crash_chance + 1e-287) * 1e-13
  if bits > error { bits } else { 0.0 }
}

// Time is counted in units of the larger cost, so that the sum can't overflow or lose its digits.
fn root_of_bits_per_minute(bits: F64, fetch_minutes: F64, runs: F64, run_minutes: F64) -> F64 {
  unit = max(fetch_minutes, run_minutes)
  (bits / (fetch_minutes / unit + runs * (run_minutes / unit))).sqrt() / unit.sqrt()
}

// The bits in learning whether something with this chance has happened.
fn entropy(chance: F64) -> F64 {
  if chance <= 0.0 or chance >= 1.0 { return 0.0 }
  -(chance * chance.ln() + (1.0 - chance) * (-chance).log1p()) / 2.0.ln()
}
