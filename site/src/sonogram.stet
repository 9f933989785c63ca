// A small drawing of a call's whoop, with time across and pitch upward.
import ./calls { Call }
import ./whoop { samples_per_note }

const note_width = 11.0
const width = 56.0

// Each note is its own stroke, as the voice stops between them. The shape is the same in any voice.
fn strokes(call: Call) -> Text {
  left = (width - note_width * F64(call.letters.size)) / 2.0
  var path = ""
  for i, semitones in whoop.of(call, :ours).contour() {
    x = left + note_width * F64(i) / F64(samples_per_note)
    y = 12.0 - semitones / 2.0
    path.add("{if i % samples_per_note == 0 { "M" } else { "L" }}{x.to_fixed(1)} {y.to_fixed(1)}")
  }

  path
}

pub view Sonogram(call: Call) {
  <svg viewBox="0 0 {width} 18" width="50" height="16" aria-hidden="true">
    <path
      d={strokes(call)}
      fill="none"
      stroke="currentColor"
      stroke-width="1.8"
      stroke-linecap="round"
    />
  </svg>
}
