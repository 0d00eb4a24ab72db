// Builds pools with one question, `x`, from a description of each side.
import mutualfit { Participant, Pool, Preference, Question, Side }
import random { Rng }

// As a limit or a length, this is more than any side has.
pub const unlimited = 1_000_000

// The people on one side. They're called "first 0", "first 1" and so on, as they're added.
pub data Crowd {
  size: Size,
  limit: Size,
  places: Size = 1,
  taste: Taste = :indifferent,
  order: Order = :rising,
}

// How the people on one side rank those on the other.
pub type Taste = indifferent | alike | nearly_alike | own

// The order in which people are added, by their answers.
pub type Order =
  | rising
  | falling
  | shuffled
  | stepped(Size)  // Each is this many further on, and wraps around. With 0, they all answer alike.

pub const orders: List<Order> = [:rising, :falling, :shuffled]

// Each side's answers are spread evenly from 0 to the range. Every pair may be suggested.
pub fn pool_of(firsts: Crowd, seconds: Crowd, range: Size) -> Pool {
  var rng = random.new(1)
  var pool = Pool([Question { name: "x", kind: :number(0, range) }])
  for (side, crowd) in [(Side.first, firsts), (Side.second, seconds)] {
    for n, number in crowd.order.numbers(edit rng, crowd.size) {
      pool.add(Participant {
        id: "{side.name} {n}",
        side,
        limit: crowd.limit,
        places: crowd.places,
        answers: [("x", :number(number * range / crowd.size))],
        preferences: crowd.taste.preferences(edit rng, range),
      })
    }
  }

  pool
}

// Everyone on the first side gives the second the same scores.
pub fn agreeing_pool(size: Size, limit: Size, order: Order) -> Pool {
  pool_of(Crowd { size, limit, taste: :alike }, Crowd { size, limit, order }, range: size)
}

// Everyone has their own taste, and this number as both their limit and their places.
pub fn mixed_pool(firsts: Size, seconds: Size, limit: Size) -> Pool {
  crowd = Crowd { size: firsts, limit, places: limit, taste: :own, order: :shuffled }
  pool_of(crowd, Crowd { ..crowd, size: seconds }, range: 1000)
}

fn Taste.preferences(self, edit rng: Rng, range: Size) -> List<Preference> {
  target = match self {
    :indifferent => return []
    :alike => 0
    :nearly_alike => rng.below(range / 50)
    :own => rng.below(range)
  }

  [Preference { question: "x", want: :near(target, range) }]
}

// This many numbers from 0..count, in this order.
pub fn Order.numbers(self, edit rng: Rng, count: Size) -> List<Int> {
  var numbers = List<Int>.filled_by(count, n => n)
  match self {
    :rising => {}
    :falling => numbers.reverse()
    :shuffled => rng.shuffle(edit numbers)
    :stepped(step) => numbers = numbers.map(n => n * step % count)
  }

  numbers
}
