// What the page says after each move, and above all which calls a new one clashes with.
import ./calls { Call, Part, max_letters }
import ./commentary
import ./game
import ./player
import ./rehearsal { max_calls }
import ./singers { label, listed }

// This is the last call that was tried if it clashes, or else the newest one that does.
live clashing: Call? = if commentary.remark is :about(call) and is_clashing(call) {
  call
} else {
  game.night.known.last_where(known => is_clashing(known))
}

fn is_clashing(call: Call) -> Bool {
  game.night.sings(call) and not game.song.clashes(call).is_empty()
}

pub view Remarks() {
  <div class="remarks" role="status" tabindex="-1">
    match commentary.remark {
      :nothing => if @clashing is none { <Invitation/> }
      :unreadable => <p>"A call is 1 to {max_letters} letters, from A to Z. That took no time."</p>
      :stray_hyphen(part) => <StrayHyphen part={part}/>
      :wrong_singer(call) => <WrongSinger call={call}/>
      :full => <p>
        "The song is full, at {max_calls} calls. Set a call aside first. That took no time."
      </p>
      :overtaken => <p>"Another tab had changed the game, so nothing was done. Here it is now."</p>
      :already_known(call) => <AlreadyKnown call={call}/>
      :about(call) => <Report call={call}/>
    }
    if @clashing is some(call) { <Clash call={call}/> }
  </div>
}

view Invitation() {
  <p>
    "This {if game.is_practice { "practice" } else { "morning’s" }} song grows from "
    <b>{game.night.opening.spelling()}</b>
    ". Teach either gibbon a call. Every beginning has to make a word with every ending: "
    "one syllable, with no added S or ED."
  </p>
}

view StrayHyphen(part: Part) {
  <p>
    "A call is 1 to {max_letters} letters, from A to Z, with at most one hyphen, "
    "{if part == :beginning { "after" } else { "before" }} them. That took no time."
  </p>
}

view WrongSinger(call: Call) {
  kind = if call.part == :beginning { "a beginning" } else { "an ending" }

  <p>"{label(call)} is {kind}, for {singers.name(call.part)}. That took no time."</p>
}

view AlreadyKnown(call: Call) {
  <p>"{singers.name(call.part)} already knows {label(call)}. That took no time."</p>
}

view Report(call: Call) {
  if game.night.sings(call) {
    if not is_clashing(call) { <Fit call={call}/> }
  } else if @clashing is none {
    <p>"{label(call)} is set aside. Bringing it back takes no time."</p>
  }
}

view Fit(call: Call) {
  words = game.song.calls(call.part.other()).map(partner => call.paired_with(partner).spelling())

  <p class="fit"><b>"{label(call)} fits:"</b>" {listed(words)}."</p>
}

view Clash(call: Call) {
  live partners = game.song.clashes(call).map(letters => Call { part: call.part.other(), letters })
  live names = listed(@partners.map(label))
  live misses = listed(@partners.map(partner => call.paired_with(partner.letters).spelling()))

  <p class="clash">
    <b>"{label(call)} clashes with {@names}:"</b>
    " {@misses} {if @partners.size == 1 { "isn’t" } else { "aren’t" }} in the word list."
  </p>
  <div class="row">
    if not game.night.is_opening(call) {
      <button class="small" on.click={player.set_aside([call])}>"Give up {label(call)}"</button>
    }
    if not @partners.any(partner => game.night.is_opening(partner)) {
      <button class="small" on.click={player.set_aside(@partners)}>
        "Keep it, and give up {@names}"
      </button>
    }
  </div>
}
