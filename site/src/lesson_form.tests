import test_tabs { BrowserTab, open_tab, wait }
import ./grid_scrolling { Grids }
import ./helpers { Ear, StillGrids, shown, teach }
import ./speaker { Speaker }

with test_tabs, Speaker = Ear {}, Grids = StillGrids {}

const improvise = "Let Kiri improvise, for 3 lessons"

test "improvising takes three lessons, and finds a call that fits and is new" {
  tab = open_tab("/")
  teach(tab, "-ING B-")
  tab.click("Set B- aside")

  // They are BL, BR, L, R, S, STR and W.
  expect shown(tab, "form.beginning small") == "7 more would fit"
  tab.click(improvise)
  expect shown(tab, ".score.ours b") == "4" and shown(tab, ".aside button") == "B-"
  expect tab.is_visible("15 lessons left") and tab.is_visible("6 more would fit")
}

test "a gibbon can't improvise in a dead end, or without the time" {
  tab = open_tab("/")
  teach(tab, "-ZZ")
  expect tab.is_visible("No new beginning fits") and tab.is_disabled(improvise)
  tab.click("Give up -ZZ")
  for _ in 0..6 {
    tab.click(improvise)
    wait(1s)
  }

  expect tab.is_visible("1 lesson left") and tab.is_disabled(improvise)
}

test "a hyphen in the wrong place is refused for nothing, and the page says whose call it is" {
  tab = open_tab("/")
  (kiri, mali) = ("Kiri sings beginnings", "Mali sings endings")
  rule = "A call is 1 to 5 letters, from A to Z, with at most one hyphen,"
  var slips: List<(Text, Text, Text)> = [
    (kiri, "-ing", "-ING is an ending, for Mali."),
    (mali, "B-", "B- is a beginning, for Kiri."),
  ]
  for typed in ["B-AND", "-B-", "B--"] {
    slips += [(kiri, typed, "{rule} after them."), (mali, typed, "{rule} before them.")]
  }

  for (field, typed, reason) in slips {
    tab.type(field, typed)
    tab.press_in(field, "enter")
    expect tab.value(field) == typed and shown(tab, ".score.ours b") == "1"
    expect tab.is_visible("20 lessons left")
    expect shown(tab, ".remarks p") == "{reason} That took no time."
  }

  for (field, typed) in [(kiri, " b- "), (mali, "ill")] {
    tab.type(field, typed)
    tab.press_in(field, "enter")
  }

  expect shown(tab, ".score.ours b") == "4" and tab.is_visible("18 lessons left")
}

test "a double click improvises once, and a click a second later does so again" {
  tab = open_tab("/")
  tab.double_click(improvise)
  expect shown(tab, "tbody .call") == "ST- B-" and tab.is_visible("17 lessons left")
  wait(1s)
  tab.click(improvise)
  expect shown(tab, "tbody .call") == "ST- B- R-" and tab.is_visible("14 lessons left")
}

// The ways in which a person may press a button and mean it once.
type Gesture = click | double_click | slow_double_click | double_tap | double_enter | held_enter

fn Gesture.make(self, tab: BrowserTab, button: Str) {
  match self {
    :click => tab.click(button)
    :double_click => tab.double_click(button)
    :slow_double_click => twice(500ms, () => tab.click(button))
    :double_tap => twice(250ms, () => tab.tap(button))
    :double_enter => twice(100ms, () => tab.press_in(button, "enter"))
    :held_enter => {
      tab.focus(button)
      tab.key_down("enter")
      for _ in 0..10 {
        wait(250ms)
        tab.key_repeat("enter")
      }

      tab.key_up("enter")
    }
  }
}

fn twice(gap: Duration, press: fn()) {
  press()
  wait(gap)
  press()
}

test "however a button is pressed, it spends its lessons once, and again a second later" {
  set_time_limit(120s)
  gesture = Gesture.all[each(0..Gesture.all.size)]
  (button, cost) = each(
    (improvise, 3),
    ("Let Mali improvise, for 3 lessons", 3),
    ("Teach Kiri", 1),
    ("Teach Mali", 1),
  )
  tab = open_tab("/")
  for done, (beginning, ending) in [("B", "ILL"), ("S", "ACK")] {
    tab.type("Kiri sings beginnings", beginning)
    tab.type("Mali sings endings", ending)
    gesture.make(tab, button)
    expect shown(tab, ".clock small") == "{20 - cost * (done + 1)} lessons left"
    wait(1s)
  }
}
