// A pair of gibbons on their branch, with a bubble over each for what it's singing.
import ./calls { Part }
import ./duet { Beat, Side }
import ./gibbon { Gibbon, Mood }
import ./stage

// `mood` is how the two feel when they aren't singing.
pub view Couple(side: Side, coats: (Literal, Literal), mood: Mood) {
  live beat: Beat? = if stage.beat?.turn.side == side { stage.beat } else { none }

  fn mood_of(part: Part) -> Mood {
    now = @beat else return mood
    call = now.sound() else return :awkward
    if call.part == part { :singing } else { :calm }
  }

  <g class={side.name}>
    <g transform="translate(-130 0)"><Gibbon coat={coats.0} mood={mood_of(:beginning)}/></g>
    <g class="mate" transform="translate(130 0) scale(-1 1)">
      <Gibbon coat={coats.1} mood={mood_of(:ending)}/>
    </g>
    if @beat is some(beat) {
      <g class="bubbles">
        if beat.step != :solo {
          <Bubble part={:beginning} text={beat.turn.pairing.beginning}/>
        }
        if beat.step != :call {
          <Bubble
            part={:ending}
            text={if beat.step == :silence { "· · ·" } else { beat.turn.pairing.ending[..] }}
          />
        }
      </g>
    }
  </g>
}

view Bubble(part: Part, text: Str) {
  <g transform="translate({if part == :beginning { -76 } else { 76 }} -34)">
    <g class="bubble {part.name}">
      <rect x="-73" y="-76" width="146" height="64" rx="24"/>
      <path d="M-12 -13 L0 2 L12 -13Z"/>
      <text y="-31">{text}</text>
    </g>
  </g>
}
