import test_tabs { BrowserTab, css, wait }
import ./helpers { open_game, shown_number, shows_stone }

with test_tabs

test "an address that names no stone is given the number of the one that's drawn" {
  set_time_limit(2m)
  tab = open_game(address: each("/", "/?stone=0", "/?stone=100000", "/?stone=agate"))
  expect 1 <= shown_number(tab) <= 99_999
  expect tab.address() == "/?stone={shown_number(tab)}"
}

test "the first stone and the last keep their addresses" {
  number = each(1, 99_999)
  tab = open_game(address: "/?stone={number}")
  expect shown_number(tab) == number and tab.address() == "/?stone={number}"
}

test "whatever address was opened, a friend who's sent the link sees the same stone" {
  set_time_limit(3m)
  query = each("", "stone", "stone=", "stone=-7", "stone=7.5", "stone=007", "stone=x&stone=7")
  tab = open_game(address: "/?{query}")
  (number, link) = (shown_number(tab), tab.address())
  expect link == "/?stone={number}" and shows_stone(tab, number)
  friend = open_game(address: link)
  expect shown_number(friend) == number and shows_stone(friend, number)
}

test "naming the stone keeps the rest of the query, and adds nothing to the history" {
  tab = open_game(address: "/?stone=5")
  tab.visit("/?from=ann")
  expect tab.address() == "/?stone={shown_number(tab)}&from=ann"
  tab.back()
  expect tab.address() == "/?stone=5" and shown_number(tab) == 5
}
