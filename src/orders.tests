const two_then_three: List<Place> = [0, 2, 3, 1]
const three_then_two: List<Place> = [0, 3, 2, 1]

fn pairs_in(trails: [List<Place>]) -> List<Pair> { first_arrivals(trails, 5).pairs() }

test "a session counts once for a step, however often it comes back" {
  expect first_arrivals([[0, 2, 2, 3, 2, 1], [0, 2, 1]], 4).sessions == [2, 2, 2, 1]
}

test "a pair is listed once, in its commoner order" {
  expect pairs_in([two_then_three, three_then_two, three_then_two])
    == [Pair { first: 3, second: 2, usual: 2, swapped: 1 }]
  expect pairs_in([three_then_two, two_then_three])
    == [Pair { first: 2, second: 3, usual: 1, swapped: 1 }]
}

test "going back and forth isn't either order" {
  expect pairs_in([[0, 2, 3, 2, 3, 2, 1], [0, 2, 3, 4, 3, 2, 1]]).is_empty()
}

test "the rarer order has to be a tenth of the two" {
  expect pairs_in(List.filled(9, two_then_three) + [three_then_two]).size == 1
  expect pairs_in(List.filled(10, two_then_three) + [three_then_two]).is_empty()
}

test "two steps are a pair whichever is named first" {
  (a, b) = each((2, 3), (3, 2))
  expect first_arrivals(List.filled(9, two_then_three) + [three_then_two], 4).are_a_pair(a, b)
  expect not first_arrivals(List.filled(10, two_then_three) + [three_then_two], 4).are_a_pair(a, b)
  expect not first_arrivals([two_then_three], 4).are_a_pair(a, b)
}

test "a move mostly returns only if more than half of it does" {
  expect first_arrivals([[0, 2, 3, 2, 3, 2, 1], three_then_two], 4).mostly_returns((3, 2), count: 3)
  expect not first_arrivals([[0, 2, 3, 2, 1], three_then_two], 4).mostly_returns((3, 2), count: 2)
}

test "the end of one session and the start of the next make no pair" {
  expect pairs_in([[0, 2, 1], [0, 3, 1], [0, 2, 1]]).is_empty()
}

test "the busiest pair comes first" {
  trails: List<List<Place>> = [
    two_then_three,
    three_then_two,
    [0, 3, 4, 1],
    [0, 3, 4, 1],
    [0, 4, 3, 1],
  ]
  expect pairs_in(trails).map(pair => (pair.first, pair.second)) == [(3, 4), (2, 3)]
}

fn usual_in(trails: [List<Place>]) -> List<(Place, Place)> {
  in_usual_order([(2, 3), (3, 2)], trails, first_arrivals(trails, 5).sessions).keys()
}

test "the usual order needs more than half of the sessions that reach both steps" {
  expect usual_in([two_then_three, three_then_two]).is_empty()
  expect usual_in([two_then_three, three_then_two, [0, 3, 4, 2, 1]]) == [(3, 2)]
  expect usual_in([two_then_three, [0, 3, 1], [0, 3, 1], [0, 2, 1]]) == [(2, 3)]
}

test "only a session's first visits count toward the usual order, and only once" {
  expect usual_in([[0, 3, 2, 3, 2, 3, 2, 3, 1]]) == [(3, 2)]
  expect usual_in([[0, 3, 2, 3, 2, 3, 2, 1], two_then_three, two_then_three]) == [(2, 3)]
}
