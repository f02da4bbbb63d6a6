// Counts frames, headlines and places in line.

// This is the only panic that a frame can reach. At a million a second, it takes 2,000 years.
pub fn one_more(count: Size) -> Size {
  claim result == count + 1

  Size.of(count + 1) else panic("a count has passed 2^56")
}
