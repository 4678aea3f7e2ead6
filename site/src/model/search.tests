test "a dear first step is taken if it leads to the cheapest whole" {
  found = cheapest(2, [1, 2], (_, previous, day) => match (previous, day) {
    (none, 1) => 0
    (none, _) => 5
    (some(2), 1) => 1
    else => 10
  })

  expect found == [2, 1]
}

test "a tie goes to the earliest days" {
  expect cheapest(3, [4, 5, 6], (_, _, day) => if day == 4 { none } else { 1 }) == [5, 5, 5]
}

test "there's no answer if one sale has no day" {
  expect cheapest(3, [4, 5], (sale, _, _) => if sale == 1 { none } else { 0 }) is none
  expect cheapest(1, [], (_, _, _) => 0) is none
}
