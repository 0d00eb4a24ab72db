// Judges one answer against one wish. Names have already been turned into numbers here, since this
// runs for every wish of every pair.
import bitset { BitSet }
import ./sparse_set { SparseSet }

// A perfect score. Scores are whole numbers so that they compare exactly, on any machine.
pub const perfect = 10_000

pub type Score = Int where 0 <= it <= perfect

// An answer. Its options are a set of positions, so that a wish never has to search them.
pub type Value =
  | dense_options(BitSet)           // A bit for each option, up to the last that's chosen.
  | sparse_options(Box<SparseSet>)  // Just the chosen positions, where they're few and far apart.
  | number(Int)

// With more bits than this for each choice, dense options would take time and memory by the size of
// the question.
const most_bits_per_choice = 1024

// The answer that chooses the options at these positions.
pub fn Value.choosing(take positions: List<Size>) -> Value {
  proved require positions.is_sorted()
  claim result is not :number(_)
  claim every option: Size { result.has(option) == (old positions).has(option) }

  if positions.last() is some(last) and last / most_bits_per_choice >= positions.size {
    return :sparse_options(Box.of(SparseSet(positions)))
  }

  :dense_options(BitSet.of(positions))
}

pub inline fn Value.has(self, option: Size) -> Bool { @has_any([option]) }

inline fn Value.has_any(self, options: [Size]) -> Bool {
  // A `match` here made all_of a few percent slower on sparse options.
  if self is :dense_options(chosen) { return options.any(option => chosen.has(option)) }
  self is :sparse_options(chosen) and chosen.has_any(options)
}

pub type Criterion =
  | any_of(List<Size>)
  | all_of(List<Size>)
  | none_of(List<Size>)
  | between(Int, Int)
  | near(Int, Size)

// The options that a wish names.
pub fn Criterion.options(self) -> [Size] {
  match self {
    :any_of(options) | :all_of(options) | :none_of(options) => options
    :between(_, _) | :near(_, _) => []
  }
}

// Whether an answer is good enough for a firm requirement.
pub fn Criterion.accepts(self, answer: Value) -> Bool {
  claim never panics
  claim result == match self {
    :any_of(options) => any option in options { answer.has(option) }
    :all_of(options) => every option in options { answer.has(option) }
    :none_of(options) => every option in options { not answer.has(option) }
    :between(low, high) => answer is :number(number) and low <= number <= high
    :near(target, reach) => answer is :number(number) and target - reach <= number <= target + reach
  }

  match self {
    :any_of(options) => answer.has_any(options)
    :all_of(options) => options.all(option => answer.has(option))
    :none_of(options) => not answer.has_any(options)
    :between(low, high) => answer is :number(number) and low <= number <= high
    :near(target, reach) => answer is :number(number) and distance(number, target) <= reach
  }
}

// How well an answer meets a preference. Only all_of and near can be partly met.
pub fn Criterion.credit(self, answer: Value) -> Score {
  claim never panics

  // A wish that's met earns everything, unless it's near. A missed one earns 0, unless it's all_of.
  claim if @accepts(answer) and self is not :near(_, _) { result == perfect }
  claim if not @accepts(answer) {
    if self is :all_of(_) { result < perfect } else { result == 0 }
  }

  match self {
    :all_of(options) => share_chosen(options, answer)
    :near(target, reach) => if answer is :number(number) {
      closeness(number, target, reach)
    } else {
      0
    }
    :any_of(_) | :none_of(_) | :between(_, _) => if @accepts(answer) { perfect } else { 0 }
  }
}

fn share_chosen(options: [Size], answer: Value) -> Score {
  chosen = options.count(option => answer.has(option))
  if chosen == options.size { perfect } else { chosen * perfect / options.size }
}

// Falls in equal steps from perfect at the target to 0 just beyond the reach.
fn closeness(value: Int, target: Int, reach: Size) -> Score {
  steps = i128(reach) + 1
  steps_left = steps - distance(value, target)
  if steps_left <= 0 { 0 } else { Int(steps_left * perfect / steps) }
}

// Two Ints can be further apart than an Int can hold.
fn distance(a: Int, b: Int) -> i128 { i128(max(a, b)) - i128(min(a, b)) }
