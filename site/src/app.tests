import test_tabs { css, open_tab }

with test_tabs

test "a first visit shows the sample school's weekend" {
  tab = open_tab("/")
  expect tab.texts(css(".invitation .when"))
    == ["Saturday 4:00 pm", "Saturday 4:15 pm", "Sunday 8:00 am", "Sunday 1:00 pm"]
}
