import test_tabs { css, open_tab, role }

with test_tabs

test "the page opens on a tray of ice" {
  tab = open_tab("/")
  expect tab.texts(css("h1")) == ["Diamonds in the Ice Bucket"]
  expect tab.is_visible(role(:img, "A tray of ice"))
}
