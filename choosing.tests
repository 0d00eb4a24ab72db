// A short way for tests to write an answer that chooses options.
import bitset { BitSet }
import ./criteria { Value }

pub fn chose(positions: [Size]) -> Value { :options(BitSet.of(positions)) }
