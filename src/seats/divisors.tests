fn first_four(divisors: Divisors) -> List<Int> { List.filled_by(4, seats => divisors.after(seats)) }

expect first_four(Divisors { first: [1], step: 1 }) == [1, 2, 3, 4]
expect first_four(Divisors { first: [1], step: 2 }) == [1, 3, 5, 7]
expect first_four(Divisors { first: [14, 30], step: 20 }) == [14, 30, 50, 70]

test "divisors that don't rise from above zero are refused" {
  sent = each(
    `{"first":[],"step":1}`,
    `{"first":[0,1],"step":1}`,
    `{"first":[1,1],"step":1}`,
    `{"first":[1,3,2],"step":1}`,
    `{"first":[1.4,3],"step":2}`,
    `{"first":[1],"step":0}`,
  )
  expect json.try_decode<Divisors>(sent) is none
}
