import test_tabs { css, open_tab, wait }
import ./helpers { Ear, teach }
import ./speaker { Speaker }

with test_tabs, Speaker = Ear {}

test "a firefly comes for each word, and a clash embarrasses the couple" {
  tab = open_tab("/")
  teach(tab, "B- -ING")
  expect tab.count(css(".firefly")) == 4 and tab.count(css(".gibbon.awkward")) == 0
  teach(tab, "CL-")
  wait(5s)  // They sing it through first.
  expect tab.count(css(".firefly")) == 0 and tab.count(css(".gibbon.awkward")) == 2
}
