import test_tabs { BrowserTab, open_tab }
import ./helpers { Ear, shown, teach }
import ./speaker { Speaker }

with test_tabs, Speaker = Ear {}

// Saves another tab's game without telling this one, as when the browser has frozen it.
fn fall_behind(tab: BrowserTab, other: BrowserTab) {
  tab.store(:local, "season", other.stored(:local, "season"), is_heard: false)
}

test "a tab that's behind improvises a call that fits the newest song" {
  (tab, other) = (open_tab("/"), open_tab("/", browser: "other"))
  teach(other, "-OVE")
  fall_behind(tab, other)
  tab.click("Let Kiri improvise, for 3 lessons")
  expect shown(tab, ".silence s") == "" and shown(tab, ".score.ours b") == "4"
  expect shown(tab, ".remarks b").ends_with("fits:")
}

test "a tab that's behind can't add a call once the pair has sung" {
  (tab, other) = (open_tab("/"), open_tab("/", browser: "other"))
  for button in ["Sing at sunrise", "Sing anyway"] { other.click(button) }
  fall_behind(tab, other)
  teach(tab, "B-")
  expect shown(tab, ".ours .word") == "STAND" and shown(tab, ".score b") == "1 6"
}
