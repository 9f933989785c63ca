import test_tabs { open_tab }
import ./helpers { Ear, shown, teach }
import ./openings
import ./speaker { Speaker }

with test_tabs, Speaker = Ear {}

test "the journal has each morning's scores" {
  tab = open_tab("/")
  tab.click("Journal")
  expect tab.is_visible("Sing at sunrise to make the first entry.")
  tab.click("Close")

  teach(tab, "B- S- R- -ING")
  for button in [
    "Sing at sunrise", "Skip to the end", "Next morning", "Sing at sunrise", "Sing anyway",
    "Skip to the end",
  ] {
    tab.click(button)
  }

  expect shown(tab, ".beaten .title") == "Lars" and shown(tab, ".current .title") == "Agiles"
  tab.click("Journal")
  expect shown(tab, "dialog td").trim() == "1 STAND Lars 8 6 won 2 LIGHT Agiles 1 12 lost"
  expect tab.is_visible("Your best score is 8, on morning 1.")
}

test "a good player can outsing the whole valley" {
  set_time_limit(120s)
  tab = open_tab("/")
  for morning in 0..6 {
    if morning > 0 { tab.click("Next morning") }
    song = neighbors.rehearse(openings.after(morning), 11)
    for letters in song.beginnings[1..] { teach(tab, "{letters}-") }
    for letters in song.endings[1..] { teach(tab, "-{letters}") }
    tab.click("Sing at sunrise")
    tab.click("Skip to the end")
  }

  expect tab.is_visible("The whole valley is yours!")
  expect shown(tab, ".beaten .title") == "Lars Agiles Silveries Hoolocks Cresteds Siamangs"
}
