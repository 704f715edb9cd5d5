fn ask(priority: Priority, amount: Dollars) -> Request { Request { priority, amount } }

test "everyone is paid in full when there's enough" {
  expect divide(1000, [ask(2, 300), ask(1, 700)]) == [300, 700]
  expect divide(1000, []).is_empty()
}

test "a higher priority is filled first, wherever it's listed" {
  expect divide(500, [ask(99, 100), ask(2, 300), ask(1, 400)]) == [0, 100, 400]
  expect divide(0, [ask(1, 400), ask(1, 0)]) == [0, 0]
}

test "equal priorities shrink in proportion" {
  expect divide(700, [ask(2, 400), ask(1, 400), ask(2, 200)]) == [200, 400, 100]
}

test "a spare cent goes to whoever lost most by rounding, and then to the earliest" {
  expect divide(1, [ask(1, 10), ask(1, 20)]) == [0.33, 0.67]
  expect divide(1, [ask(2, 5), ask(1, 5), ask(1, 5), ask(1, 5)]) == [0, 0.34, 0.33, 0.33]
}
