import test_tabs { css, open_tab }

with test_tabs

test "the method can be read and put away" {
  tab = open_tab("/")
  tab.click("Method")
  expect tab.texts(css("dialog dt")) == ["Price", "Volume", "Mix", "Added", "Dropped"]
  tab.press("escape")
  expect tab.count(css("dialog")) == 0
}
