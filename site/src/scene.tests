import test_tabs { css, open_tab }
import ./helpers { teach }

test "a firefly comes for each word, and a clash embarrasses the couple" with test_tabs {
  tab = open_tab("/")
  teach(tab, "B- -ING")
  expect tab.count(css(".firefly")) == 4 and tab.count(css(".gibbon.awkward")) == 0
  teach(tab, "CL-")
  expect tab.count(css(".firefly")) == 0 and tab.count(css(".gibbon.awkward")) == 2
}
