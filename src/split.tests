import ./helpers { day, example }

test "a description whose code changed later is tested, and not trained on" {
  hat = example(1, "felt hat", "6505")
  before = example(2, "wool scarf", "6117")
  after = example(5, "Scarf, wool", "6214")
  glove = example(9, "glove", "6116")
  halves = split_at([glove, before, after, hat], day(5))
  expect halves.training == [hat] and halves.testing == [glove, after]
}

fn start_for(days: [Int]) -> Date? {
  last_quarter_start(days.map(number => example(number, "hat", "65")))
}

test "testing starts three quarters of the way through, and never on the first day" {
  expect start_for([8, 1, 7, 2, 6, 3, 5, 4]) == day(7)
  expect start_for([1, 2, 3, 900_000]) == day(900_000)
  expect start_for([1, 1, 1, 1, 1, 1, 1, 1, 1, 1, 4, 9]) == day(4)
  expect start_for([1, 2]) == day(2)
  expect start_for([3, 3, 3]) is none and start_for([]) is none
}

type Shipped = Int where 1 <= it <= 60

test "however busy each day is, neither training nor testing is left needlessly small" (
  by_day: List<Shipped>,
) {
  if by_day.size < 2 { return }
  var days = List<Int>()
  for number, shipped in by_day { days.grow_by(shipped, number) }
  start = start_for(days)
  first = days.first_where(number => day(number) == start) else panic("it's one of the days")

  is_enough = List.filled_by(by_day.size, at => by_day[..at].sum() >= 2 * by_day[at + 1..].sum())
  expect is_enough[first] and by_day[first + 1..].sum() * 4 < days.size
  expect by_day[first..].sum() * 4 >= days.size or not is_enough[first - 1]
}
