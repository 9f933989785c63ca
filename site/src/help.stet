// The rules, as the player reads them.
import widgets/dialog
import ./neighbors { Neighbors }
import ./rehearsal { Lesson, improvising_lessons, night_minutes }
import ./word_list

pub view Help(on.close) {
  <dialog.Dialog class="sheet" aria-label="How to play" on.close={on.close()}>
    // Otherwise the last button would take the focus, and scroll the first rule out of sight.
    <h2 tabindex="-1" autofocus>"How to play"</h2>
    <p>
      <b>"Every beginning must fit every ending. "</b>
      "ST- and B- with -AND and -ILL make STAND, STILL, BAND and BILL, which scores 4. "
      "Add H- and it’s 6. Add CL- and there are silences, and a song with a silence scores nothing."
    </p>
    <p>
      <b>"There are {night_minutes / Lesson.taught.minutes} lessons before sunrise. "</b>
      "Each new call takes one, whether it fits or not, and the clock waits while you think. "
      "If you’re stuck, a gibbon can improvise a call that fits, for {improvising_lessons} lessons."
    </p>
    <p>
      <b>"Setting a call aside is free, "</b>
      "and so is bringing it back. Only the two halves of the morning’s opening word have to stay. "
      "Press any call to hear it."
    </p>
    <p>
      <b>"The list has {word_list.all.size.with_commas()} words of one syllable. "</b>
      "It leaves out names, and words made by adding S or ED."
    </p>
    <p>
      <b>"There are {Neighbors.all.size} neighboring pairs to outsing. "</b>
      "They obey the same list, and start from the same opening word."
    </p>
    <button class="primary" on.click={on.close()}>"Got it"</button>
  </dialog.Dialog>
}
