// A short way for tests to write an answer that chooses options.
import ../../criteria { Value }

pub fn chose(positions: [Size]) -> Value { Value.choosing(positions.sorted()) }
