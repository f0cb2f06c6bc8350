// The rain of every year so far, and the rain that is planned for the years ahead.
import random

// A year of floods is 0, and a year without any rain is 100.
pub type Dryness = Int where 0 <= it <= 100

pub const years_planned = 30

// A year and how dry it is.
pub data Today { year: Size, dryness: Dryness }

pub table Weather | label: Str {
  lush            | "lush"
  good            | "good"
  lean            | "lean"
  dry             | "dry"
  drought         | "drought"
}

pub table weather(dryness: Dryness) -> Weather {
  0..=19  => :lush
  20..=39 => :good
  40..=54 => :lean
  55..=74 => :dry
  else    => :drought
}

// `record` ends with this year, and `plan` begins with the next. `beyond` has the years after the
// plan that are settled: the rest of a drought that has begun to come into it, or of a replay.
pub type Climate {
  pub readonly record: List<Dryness>,
  pub readonly plan: List<Dryness>,
  beyond: List<Dryness> = [],
  rng: random.Rng,
} where record.size > 0 and plan.size == years_planned

pub fn Climate.new(seed: Int) -> Climate {
  var rng = random.new(seed), plan = List<Dryness>()
  for _ in 0..years_planned { plan.push(good_year(edit rng)) }
  Climate { record: [good_year(edit rng)], plan, rng }
}

pub fn Climate.today(self) -> Today {
  Today { year: @record.size - 1, dryness: @record[@record.size - 1] }
}

pub fn Climate.next_year(self) -> Today { Today { year: @record.size, dryness: @plan[0] } }

// Only a year that hasn't begun can be changed, so what an elephant remembers of a year stays true.
pub fn Climate.set_year(edit self, year: Int, dryness: Dryness) {
  claim @record == old @record
  claim every ahead in 0..years_planned {
    @plan[ahead] == if @record.size + ahead == year { dryness } else { (old @plan)[ahead] }
  }

  if @record.size <= year < @record.size + years_planned { @plan[year - @record.size] = dryness }
}

// A drought takes hold over a year, and then breaks all at once.
const drought_years: [Dryness; 5] = [62, 84, 92, 88, 80]

pub fn Climate.plan_drought(edit self, first_year: Int) {
  claim @record == old @record

  for ahead, dryness in drought_years { @set_year(first_year + ahead, dryness) }
}

pub fn Climate.plan_good_years(edit self) {
  claim @record == old @record

  for edit dryness in @plan { dryness = good_year(edit @rng) }
  @beyond.clear()
}

// Plans the rain that has fallen by `later`, and then all that it has planned. Left alone, this
// climate then becomes that one.
pub fn Climate.replay(edit self, later: Climate) {
  require later.record.size >= @record.size
  claim @record == old @record and @is_replay_of(later)
  claim @plan + @beyond == later.record[@record.size..] + later.plan + later.beyond

  years = later.record[@record.size..] + later.plan + later.beyond
  (@plan, @beyond, @rng) = (years[..years_planned], years[years_planned..], later.rng)
}

// Each planned year is as dry as it was by `later`, or else as it was then planned to be.
pub spec fn Climate.is_replay_of(self, later: Climate) -> Bool {
  every ahead, dryness in @plan {
    year = @record.size + ahead
    dryness == (later.record.get(year) else later.plan[year - later.record.size])
  }
}

// Left alone, droughts come so far apart that only the old have seen the last one.
const years_between_droughts = 44

// Begins the next year, and plans one more at the far end.
pub fn Climate.turn_year(edit self) {
  claim @record == old @record + [(old @plan)[0]]
  claim every ahead in 1..years_planned { @plan[ahead - 1] == (old @plan)[ahead] }

  if @beyond.is_empty() and @years_since_drought() >= years_between_droughts {
    @beyond.extend(drought_years)
  }

  farthest = if @beyond.is_empty() { good_year(edit @rng) } else { @beyond.remove(0) }
  @record.push(@plan[0])
  @plan = @plan[1..] + [farthest]
}

// This counts to the end of the plan.
fn Climate.years_since_drought(self) -> Int {
  years = @record + @plan
  years.size - (years.find_last_where(dryness => weather(dryness) == :drought) else 0)
}

fn good_year(edit rng: random.Rng) -> Dryness { 4 + rng.below(24) + rng.below(24) }
