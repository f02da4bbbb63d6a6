type Change = push(i8) | set(u8, i8) | remove(u8)

fn at(second: Int) -> Moment { Moment.epoch() + 1s * second }

test "the earliest start time is that of a plain list" (first: List<i8>, changes: List<Change>) {
  var times = StartTimes(), plain = List<i8>()
  for change in first.map(second => Change.push(second)) + changes {
    match change {
      :push(second) => {
        times.push(at(second))
        plain.push(second)
      }
      :set(pick, second) => if not plain.is_empty() {
        times.set(pick % plain.size, at(second))
        plain[pick % plain.size] = second
      }
      :remove(pick) => if not plain.is_empty() {
        times.swap_remove(pick % plain.size)
        _ = plain.swap_remove(pick % plain.size)
      }
    }

    if plain.min() is some(earliest) {
      expect times.are_all_after(at(earliest) - 1us) and not times.are_all_after(at(earliest))
    } else {
      expect times.are_all_after(at(0))
    }
  }
}
