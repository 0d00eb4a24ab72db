// A set of a few numbers that may be large. It's about as quick to ask as a BitSet, which a Set or
// a search alone isn't, but its size doesn't depend on how large they are.
import bitset { BitSet }

const mark_count = 4096

// Most other numbers can be told by their remainder, which has no mark.
pub type SparseSet { pub readonly numbers: List<Size>, marks: BitSet }
  claim @numbers.is_sorted() and every number in @numbers { @marks.has(number % mark_count) }

pub fn SparseSet.new(take numbers: List<Size>) -> SparseSet {
  proved require numbers.is_sorted()
  claim result.numbers == old numbers

  marks = BitSet.of(numbers.map(number => number % mark_count))
  SparseSet { numbers, marks }
}

pub fn SparseSet.has_any(self, numbers: [Size]) -> Bool {
  claim result == any number in numbers { @numbers.has(number) }

  numbers.any(number => {
    @marks.has(number % mark_count)
      and @numbers.get(@numbers.partition_point(each => each < number)) == number
  })
}
