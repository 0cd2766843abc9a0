import test_tabs { css, open_tab }

with test_tabs

test "the page opens on the courtyard" {
  tab = open_tab("/")
  expect tab.texts(css("h1")) == ["Three Glasses Each"] and tab.count(css(".sun")) == 1
}
