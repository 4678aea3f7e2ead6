import ./helpers { due_to_complete, february, march }

test "exchange is asked about first, and each answer settles its own question" {
  var chain = due_to_complete()
  chain.pin(1, march(1))
  expect open(chain, february(15)) == []
  expect open(chain, march(1)) == [:exchange(february(15)), :sale(0, february(26))]
  confirm(edit chain, :sale(0, february(26)))
  expect open(chain, march(2)) == [:exchange(february(15)), :sale(1, march(1))]
  confirm(edit chain, :exchange(february(15)))
  expect open(chain, march(1)) == []
}

test "a confirmation of some other date, as in a file that's been edited, doesn't count" {
  var chain = due_to_complete()
  chain.confirmed_exchange = february(12)
  chain.households[1].confirmed_sale = february(25)
  expect open(chain, march(1)) == [:exchange(february(15)), :sale(0, february(26))]
}

test "nothing is asked of a chain that has no sale" {
  var chain = due_to_complete()
  chain.households.truncate(each(0, 1))
  expect open(chain, march(1)) == []
}
