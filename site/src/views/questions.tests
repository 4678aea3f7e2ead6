import test_tabs
import ../model/helpers { due_to_complete, due_to_exchange }
import ../page_helpers { headline, open_with, payments }

with test_tabs

test "no purchase is planned on the money from a sale that may not have completed" {
  tab = open_with(due_to_complete())
  expect payments(tab) == []
  expect headline(tab) == "Confirm what has happened"
}

test "notice isn't counted from an exchange that may not have happened" {
  tab = open_with(due_to_exchange())
  expect headline(tab) == "Confirm what has happened"
  expect payments(tab) == []
}
