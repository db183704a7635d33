// A window hears of another's save a few milliseconds late, and may save over it meanwhile.
import json
import test_tabs { wait }
import ./helpers { open_empty_court, press_all, stored_island, tally }
import ./rules/island { Island }

with test_tabs

test "a hall stays, though another window's painters saved before it had heard of that" {
  set_time_limit(120s)
  tab = open_empty_court()
  press_all(tab, "right enter")
  var behind = json.decode<Island>(stored_island(tab))
  press_all(tab, "right enter")
  behind.apply(1, :work)
  tab.store(:unsent, "island", json.encode(behind))
  expect tally(tab) == "2 rooms, 0 frescoes, 0 jars"
  tab.reload()
  expect tally(tab) == "2 rooms, 0 frescoes, 0 jars"
}
