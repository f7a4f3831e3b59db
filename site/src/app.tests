import test_tabs { css, wait }
import ./helpers { is_diving, open_game, start_race }

with test_tabs

test "the first screen shows the gray stone that the address asks for" {
  tab = open_game()
  expect tab.is_visible("Stone no. 7")
  rock = tab.color_at(css("canvas"), 422.0, 250.0)
  expect rock.r > 60 and (rock.r - rock.b).abs() < 25
}

test "a stone that doesn't exist is replaced by one that does" {
  tab = open_game(address: "/?stone={each("0", "100000", "pebble")}")
  expect tab.texts(css(".kicker"))[0].strip_prefix("Stone no. ")?.to_int() is some(1..=99_999)
}

test "Space dives for as long as it's held" {
  tab = start_race()
  expect not is_diving(tab)
  tab.key_down("space")
  expect is_diving(tab)
  tab.key_up("space")
  expect not is_diving(tab)
}

test "the mouse button dives for as long as it's held" {
  tab = start_race()
  tab.point_at(css("canvas"), 400.0, 300.0)
  tab.pointer_down()
  expect is_diving(tab)
  tab.pointer_up()
  expect not is_diving(tab)
}
