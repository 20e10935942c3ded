// A slow, plain version of the probabilities. It keeps a chance for every pair of a start and a
// rate, and applies Bayes' rule after each trial. It calls nothing of the library's.

import ./trials { Outcome }

pub data Guess { start: Int, rate: F64, stray_rate: F64, chance: F64 }
pub data Model { guesses: List<Guess> }

// Begins with builds that were made on these days.
pub fn Model.new(days: [Int], rarity: Int, stray_rarity: Int? = none) -> Model {
  stray_rate = if stray_rarity is some(one_in) { 1.0 / F64(one_in) } else { 0.0 }
  var rates: List<F64> = [0.95]
  while rates[rates.size - 1] * F64(rarity) > 1.0 { rates.push(0.95 * 0.8.powi(rates.size)) }

  span = F64(days[days.size - 1] - days[0])
  average_gap = if days.size == 1 { 0.0 } else { span / F64(days.size - 1) }
  outside = max(span / 20.0, average_gap)
  var guesses = List<Guess>()
  for start in 0..=days.size {
    weight = if start == 0 or start == days.size {
      outside
    } else {
      F64(days[start] - days[start - 1])
    }

    for rate in rates {
      guesses.push(Guess { start, rate, stray_rate, chance: max(weight, 1.0) })
    }
  }

  normalized(guesses)
}

fn normalized(guesses: [Guess]) -> Model {
  total = guesses.sum(guess => guess.chance)
  Model { guesses: guesses.map(guess => Guess { ..guess, chance: guess.chance / total }) }
}

fn Guess.chance_of(self, build: Int, outcome: Outcome) -> F64 {
  fault = if build >= @start { @rate } else { 0.0 }
  crash = fault + @stray_rate - fault * @stray_rate
  match outcome {
    :crash => crash
    :clean => 1.0 - crash
    :unusable => 1.0
  }
}

// This goes by logarithms, since 1 less a very rare rate rounds to 1.
fn Guess.chance_of_a_crash_in(self, build: Int, runs: Int) -> F64 {
  -((-@chance_of(build, :crash)).log1p() * F64(runs)).expm1()
}

pub fn Model.after(self, build: Int, outcome: Outcome) -> Model {
  normalized(@guesses.map(guess => Guess {
    ..guess,
    chance: guess.chance * guess.chance_of(build, outcome),
  }))
}

// Returns the chance that the start is from `first` to `last`.
pub fn Model.chance_within(self, first: Int, last: Int) -> F64 {
  @guesses.sum(guess => if first <= guess.start <= last { guess.chance } else { 0.0 })
}

pub fn Model.mean_rate(self) -> F64 { @guesses.sum(guess => guess.chance * guess.rate) }

// Returns how many bits of doubt there are about the start.
fn Model.doubt(self) -> F64 {
  var chances = Map<Int, F64>()
  for guess in @guesses { chances.get_or_insert(guess.start, 0.0) += guess.chance }
  chances.values().sum(chance => if chance > 0.0 { -chance * chance.log2() } else { 0.0 })
}

// Returns how much of that doubt is expected to go, on learning whether this many runs are all
// clean.
pub fn Model.expected_bits(self, build: Int, runs: Int) -> F64 {
  @doubt() - [true, false].sum(is_all_clean => {
    matching = @guesses.map(guess => {
      crash = guess.chance_of_a_crash_in(build, runs)
      Guess { ..guess, chance: guess.chance * if is_all_clean { 1.0 - crash } else { crash } }
    })

    matching.sum(guess => guess.chance) * normalized(matching).doubt()
  })
}

// Returns how many runs are expected, if they stop at a crash or at `max_runs`.
pub fn Model.expected_runs(self, build: Int, max_runs: Int) -> F64 {
  @guesses.sum(guess => {
    rate = guess.chance_of(build, :crash)
    guess.chance
      * if rate == 0.0 { F64(max_runs) } else { guess.chance_of_a_crash_in(build, max_runs) / rate }
  })
}

// Returns the logarithm of a plan's expected minutes, which no cost can make overflow.
pub fn Model.log_of_minutes(self, build: Int, max_runs: Int, fetch: F64, run: F64) -> F64 {
  fetching = fetch.ln()
  running = @expected_runs(build, max_runs).ln() + run.ln()
  max(fetching, running) + (-(fetching - running).abs()).exp().log1p()
}
