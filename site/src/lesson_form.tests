import test_tabs { open_tab }
import ./helpers { Ear, shown, teach }
import ./speaker { Speaker }

with test_tabs, Speaker = Ear {}

const improvise = "Let Kiri improvise, for 3 lessons"

test "improvising takes three lessons, and finds a call that fits and is new" {
  tab = open_tab("/")
  teach(tab, "-ING B-")
  tab.click("Set B- aside")

  // They are BL, BR, L, R, S, STR and W.
  expect shown(tab, "form.beginning small") == "7 more would fit"
  tab.click(improvise)
  expect shown(tab, ".score.ours b") == "4" and shown(tab, ".aside button") == "B-"
  expect tab.is_visible("15 lessons left") and tab.is_visible("6 more would fit")
}

test "a gibbon can't improvise in a dead end, or without the time" {
  tab = open_tab("/")
  teach(tab, "-ZZ")
  expect tab.is_visible("No new beginning fits") and tab.is_disabled(improvise)
  tab.click("Give up -ZZ")
  for _ in 0..6 { tab.click(improvise) }
  expect tab.is_visible("1 lesson left") and tab.is_disabled(improvise)
}
