// What tests use to read, write and spoil the browser's saves.
import test_tabs { BrowserTab, open_blank_tab }
import ./calls { Call, Letters, Pairing }

pub fn saved(tab: BrowserTab, key: Str) -> Text {
  tab.stored(:local, key) else panic("nothing was saved")
}

const keys = ["season", "songbook", "practice"]

pub fn saves_in(tab: BrowserTab) -> List<Text?> { keys.map(key => tab.stored(:local, key)) }

// Stores all three saves as another tab would. A tab that the browser has frozen doesn't hear that.
pub fn put(tab: BrowserTab, saves: [Text?], is_heard: Bool = true) {
  for i, key in keys { tab.store(:local, key, saves[i], is_heard: is_heard) }
}

pub fn damage(tab: BrowserTab, key: Str, from: Str, to: Str, is_heard: Bool = true) {
  text = saved(tab, key)
  expect text.contains(from)
  tab.store(:local, key, text.replace(from, to), is_heard: is_heard)
}

// Returns a night as every build has saved it. It's written by hand, so that it stays the same if
// the game's own types change, and so that it can break their rules.
pub fn written_night(
  opening: Pairing,
  added: [Call] = [],
  resting: [Call] = [],
  minutes_left: Int = 60,
  carried: Size = 0,
) -> Text {
  known = [opening.call(:beginning), opening.call(:ending)] + added
  "\{\"opening\":\{\"beginning\":\"{opening.beginning}\",\"ending\":\"{opening.ending}\"},"
    + "\"known\":{written_calls(known)},\"resting\":{written_calls(resting)},"
    + "\"minutes_left\":{minutes_left}"
    + if carried == 0 { "}" } else { ",\"carried\":{carried}}" }
}

fn written_calls(list: [Call]) -> Text {
  written = list.map(call => "\{\"part\":\"{call.part.name}\",\"letters\":\"{call.letters}\"}")
  "[{written.join(",")}]"
}

// Returns a morning's result against the Lars, who scored 6.
pub fn written_result(opening: Str, ours: Int) -> Text {
  "\{\"opening\":\"{opening}\",\"rivals\":\"lar\",\"ours\":{ours},\"theirs\":6}"
}

pub fn written_practice(night: Str) -> Text { `{"under_way":{"id":"old","night":` + night + "}}" }

// Opens a saved season that has these results, and whose night has just begun.
pub fn open_season(results: [Text], opening: Pairing) -> BrowserTab {
  season = `{"earlier":[` + results.join(",") + `],"night":` + written_night(opening) + "}"
  tab = open_blank_tab()
  tab.store(:local, "season", season)
  tab.visit("/")
  tab
}

// The opening needn't be the game's own. Each win is from STAND, by 9 to 6.
pub fn open_from(beginning: Letters, ending: Letters, wins: Size = 0) -> BrowserTab {
  open_season(List.filled(wins, written_result("STAND", 9)), Pairing { beginning, ending })
}
