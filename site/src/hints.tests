import ./helpers { calls_in }
import ./openings
import ./singers { label }

fn night_with(written: Str) -> Rehearsal {
  var night = Rehearsal(openings.after(0))
  for call in calls_in(written) { night.learn(call, :taught) }
  night
}

fn labels(found: [Call]) -> Text { found.map(label).join(" ") }

test "a tie for most in the way goes to the call that was learned first" {
  (written, worst, blocked) = each(
    ("H- B- L- R- S- -ACK -AG -AKE -ASH -OW", "H-", "-ENT -ING -UCK"),
    ("B- H- L- R- S- -ACK -AG -AKE -ASH -AY", "B-", "-AVE -ICK -OCK"),
    ("-ILL", "-ILL", "BL- BR- GL- L- STR-"),
  )
  night = night_with(written)
  call = most_in_the_way(night) else panic("nothing was in the way")
  expect label(call) == worst and labels(kept_out(night, call)) == blocked
}

test "a call that's set aside is never in the way, and can be kept out" {
  var night = night_with("-ILL L-")
  night.set_aside(Call { part: :ending, letters: "ILL" })
  call = most_in_the_way(night) else panic("nothing was in the way")
  expect label(call) == "L-" and kept_out(night, call).map(label).has("-ILL")
}

test "the opening's own calls are never in the way" {
  night = night_with("")
  expect most_in_the_way(night) is none
  expect would_fit(night, :beginning).size == 11 and would_fit(night, :ending).size == 120
}

test "the calls that would fit are in the order of their own letters, and not their words'" {
  found = would_fit(Rehearsal(openings.after(2)), :beginning)
  expect labels(found).contains("S- SL- SPR- ST- STR- T- TH-")
}
