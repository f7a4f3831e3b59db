import test_tabs { BrowserTab, css, wait }
import ./helpers { open_game, shown_number, shows_stone }

with test_tabs

test "an address that names no stone is given the number of the one that's drawn" {
  set_time_limit(2m)
  tab = open_game(address: each("/", "/?stone=0", "/?stone=100000", "/?stone=agate"))
  expect 1 <= shown_number(tab) <= 99_999
  expect tab.address() == "/?stone={shown_number(tab)}"
}

test "the first stone and the last keep their addresses" {
  number = each(1, 99_999)
  tab = open_game(address: "/?stone={number}")
  expect shown_number(tab) == number and tab.address() == "/?stone={number}"
}
