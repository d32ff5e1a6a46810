import test_tabs { css, open_tab }

with test_tabs

test "the page opens on a lawn of fourteen apples" {
  tab = open_tab("/")
  expect tab.count(css(".garden .apple")) == 14
  expect tab.texts(css(".remark")) == ["“You cut it, and I get to pick!”"]
  expect tab.count(css(".pile .letter")) == 14
}
