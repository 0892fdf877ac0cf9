// The lengths of the steps that cover a course, if `allowed` never changes.
fn walk(take course: Course, allowed: Int) -> List<Int> {
  var lengths = List<Int>()
  while course.position < course.end {
    length = even_step(course.next_stop() - course.position, allowed)
    _ = course.advance(course.position + length)
    lengths.push(length)
  }

  lengths
}

test "the last steps share the distance, and leave no sliver" {
  expect walk(Course.new(0, 101), 100) == [51, 50]
  expect walk(Course.new(0, 301), 100) == [76, 75, 75, 75]
  expect walk(Course.new(0, 300), 100) == [100, 100, 100]
}

test "evening out costs no extra step, and the steps differ by a tick at most" {
  for distance in 1..=120 {
    for allowed in 1..=40 {
      lengths = walk(Course.new(0, distance), allowed)
      expect lengths.size == (distance + allowed - 1) / allowed
      expect lengths.sum() == distance
      expect lengths.all(length => 0 <= lengths[0] - length <= 1)
    }
  }
}

test "stops may come in any order, twice over, or at or after the end" {
  var course = Course.new(-10, 20)
  for stop in [7, -9, 25, 7, 20, 0] { course.add_stop(stop, :plain) }
  expect walk(course, 100) == [1, 9, 7, 13]
}

test "the longest course is covered exactly" {
  expect walk(Course.new(0, Int.max_value()), Int.max_value() - 1) == [1 << 62, (1 << 62) - 1]
  expect walk(Course.new(Int.min_value(), -1), Int.max_value()) == [Int.max_value()]
}
