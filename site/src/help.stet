// The rules, as the player reads them.
import widgets/dialog
import ./neighbors { Neighbors }
import ./rehearsal { improvising_lessons, lessons_in, max_calls, night_minutes }
import ./word_list

pub view Help(on.close) {
  <dialog.Dialog class="sheet" aria-label="How to play" on.close={on.close()}>
    // Otherwise the last button would take the focus, and scroll the first rule out of sight.
    <h2 tabindex="-1" autofocus>"How to play"</h2>
    <p>
      <b>"Every beginning must fit every ending. "</b>
      "ST- and B- with -AND and -ILL make STAND, STILL, BAND and BILL, which scores 4. "
      "Add H- and it’s 6. Add CL- and there are silences, and a song with a silence scores nothing."
    </p>
    <p>
      <b>"There are {lessons_in(night_minutes)} lessons before sunrise. "</b>
      "Each new call takes one, whether it fits or not, and the clock waits while you think. "
      "If you’re stuck, a gibbon can improvise a call that fits, for {improvising_lessons} lessons."
    </p>
    <p>
      <b>"Setting a call aside is free, "</b>
      "and so is bringing it back. Only the two halves of the morning’s opening word have to stay. "
      "Press any call to hear it."
    </p>
    <p>
      <b>"The list has {word_list.all.size.with_commas()} words of one syllable. "</b>
      "It leaves out names, and words made by adding S or ED."
    </p>
    <p>
      <b>"There are {Neighbors.all.size} neighboring pairs to outsing. "</b>
      "They obey the same list, and start from the same opening word."
    </p>
    <p>
      <b>"The songbook keeps your best song from each opening, "</b>
      "won or lost, to see and to hear. An opening’s perfect score is the most that any song from "
      "it can score in one night. Half of that earns bronze, three quarters silver, and all of it gold."
    </p>
    <p>
      <b>"The verdict shows what you missed, "</b>
      "if the song had no silence. It lists the other calls that would have fitted, and names the "
      "call that was most in the way: the one that clashed, all by itself, with the most of the rest."
    </p>
    <p>
      <b>"Practice an opening from the songbook, "</b>
      "as often as you like, once you’ve sung it at a sunrise. This morning’s has to be sung first. "
      "A practice is a fresh night with no neighbors, and counts only for the songbook. "
      "Leaving it drops it, and you’ll find the morning as you left it."
    </p>
    <p>
      <b>"Build on this song, "</b>
      "on a verdict or a kept song, starts a practice with that song already in the grid. Its calls "
      "are carried over for nothing, apart from any that were set aside, and you have all of your "
      "lessons."
    </p>
    <p>
      <b>"A song is full at {max_calls} calls, "</b>
      "counting the opening’s two and any that clash, but none that are set aside. To teach, improvise "
      "or bring back another, set a call aside first. So no song can beat the perfect score."
    </p>
    <button class="primary" on.click={on.close()}>"Got it"</button>
  </dialog.Dialog>
}
