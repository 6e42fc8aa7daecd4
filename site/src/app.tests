import test_tabs { css, open_tab }

test "the page opens on the first tower, at three hours" with test_tabs {
  tab = open_tab("/")
  expect tab.texts(css("figcaption")) == ["6 pm", "8 pm", "10 pm"]
}
