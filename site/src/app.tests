import test_tabs { css, open_tab }

with test_tabs

test "the first visit shows the sample town" { expect open_tab("/").count(css(".track")) == 6 }
