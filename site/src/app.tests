import test_tabs { open_tab }
import ./helpers { dyes_at }

with test_tabs

test "the page opens on elephants in a half drop" {
  tab = open_tab("/")
  expect dyes_at(tab, [(24, 60), (344, 220), (-296, -100), (-16, 80)])
    == ["indigo", "indigo", "indigo", "cotton"]
}
