import test_tabs { open_tab }
import ./helpers { dyes_at }

with test_tabs

test "the page opens on elephants in a half drop" {
  tab = open_tab("/")
  expect dyes_at(tab, [(40, 60), (360, 220), (-280, -100), (0, 80)])
    == ["indigo", "indigo", "indigo", "cotton"]
}
