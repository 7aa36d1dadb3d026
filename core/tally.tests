fn only(ids: [Id]) -> Lineup { Lineup { is_present: List.filled(3, false) }.plus(ids) }

test "helpers that work only together miss savings only together" {
  var tally = Tally.new([[0, 1]])
  tally.record([70], only([]))
  tally.record([30], only([0]))
  expect tally.missed(only([0])) == 0 and tally.missed(only([1])) == 0
  expect tally.missed(only([0, 1])) == 100
}

test "what a held helper saves isn't missed" {
  var tally = Tally.new([[0], [1], [2]])
  tally.record([90, 80, 10], only([1]))
  expect tally.lines.map(line => line.missed) == [10, 0, 0]
  expect tally.saving(only([1, 2])) == 80 and tally.saving(only([1, 2]).minus([1])) == 10
}

test "duplicates share one request's savings, in whatever order they're built" {
  var tally = Tally.new([[0], [1], [2]])
  tally.record([90, 80, 10], only([]))

  var best_first = copy tally
  expect best_first.give_credit(only([0])) == 90
  expect best_first.give_credit(only([0, 1, 2])) == 0

  expect tally.give_credit(only([2])) == 10
  expect tally.give_credit(only([1, 2])) == 70
  expect tally.give_credit(only([0, 1, 2])) == 10
}

test "credit isn't given again after a drop" {
  var tally = Tally.new([[0], [1]])
  tally.record([90, 80], only([]))
  expect tally.give_credit(only([0])) == 90
  expect tally.give_credit(only([1])) == 0
  expect tally.give_credit(only([0])) == 0
}
