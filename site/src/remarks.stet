// What the page says after each move, and above all which calls a new one clashes with.
import ./calls { Call, max_letters }
import ./game
import ./singers { label, listed }

pub view Remarks() {
  <div class="remarks" role="status" tabindex="-1">
    match game.remark {
      :nothing => <UnlessClashing><Invitation/></UnlessClashing>
      :unreadable => <p>"A call is 1 to {max_letters} letters, from A to Z. That took no time."</p>
      :overtaken => <p>"Another tab had changed the game, so nothing was done. Here it is now."</p>
      :already_known(call) => <AlreadyKnown call={call}/>
      :about(call) => <Report call={call}/>
    }
  </div>
}

view Invitation() {
  <p>
    "This morning’s song grows from " <b>{game.night.opening.spelling()}</b>
    ". Teach either gibbon a call. Every beginning has to make a word with every ending: "
    "one syllable, with no added S or ED."
  </p>
}

view AlreadyKnown(call: Call) {
  <p>"{singers.name(call.part)} already knows {label(call)}. That took no time."</p>
}

view Report(call: Call) {
  if is_clashing(call) {
    <Clash call={call}/>
  } else if game.night.sings(call) {
    <Fit call={call}/>
  } else {
    <UnlessClashing>
      <p>"{label(call)} is set aside. Bringing it back takes no time."</p>
    </UnlessClashing>
  }
}

fn is_clashing(call: Call) -> Bool {
  game.night.sings(call) and not game.song.clashes(call).is_empty()
}

// A clash that's left from an earlier move matters more than small talk.
view UnlessClashing(children: view()) {
  if game.night.known.last_where(call => is_clashing(call)) is some(earlier) {
    <Clash call={earlier}/>
  } else {
    children()
  }
}

view Fit(call: Call) {
  words = game.song.calls(call.part.other()).map(partner => call.paired_with(partner).spelling())

  <p class="fit"><b>"{label(call)} fits:"</b>" {listed(words)}."</p>
}

view Clash(call: Call) {
  live partners = game.song.clashes(call).map(letters => Call { part: call.part.other(), letters })
  live names = listed(@partners.map(label))
  live misses = listed(@partners.map(partner => call.paired_with(partner.letters).spelling()))

  <p class="clash">
    <b>"{label(call)} clashes with {@names}:"</b>
    " {@misses} {if @partners.size == 1 { "isn’t" } else { "aren’t" }} in the word list."
  </p>
  <div class="row">
    if not game.night.is_opening(call) {
      <button class="small" on.click={game.set_aside([call])}>"Give up {label(call)}"</button>
    }
    if not @partners.any(partner => game.night.is_opening(partner)) {
      <button class="small" on.click={game.set_aside(@partners)}>
        "Keep it, and give up {@names}"
      </button>
    }
  </div>
}
