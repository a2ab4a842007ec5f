// The rules, in a dialog.
import widgets/dialog
import widgets/shortcuts
import ./keys

pub view Help(on.close) {
  <dialog.Dialog aria-label="How to play" on.close={on.close()}>
    <h2 tabindex="-1" autofocus>"How to play"</h2>
    <p>
      "Each foot waits for certain feet nearer the head. When the last of those has struck, it counts its own pause, and strikes. You can’t see who waits for whom, but you can hear it."
    </p>
    <ol>
      <li>
        <b>"Hold and listen. "</b>
        "Tap one or two drums to sit a snail on those feet. The original plays on woodblocks to your left, and the changed fill on drums to your right. Each new experiment counts as a take."
      </li>
      <li>
        <b>"Draw. "</b>
        "Join two letters to say that one waits for the other, then press Check. If C waits for B, and B for A, you don’t need a thread from A to C."
      </li>
      <li>
        <b>"Even it out. "</b>
        "Change a few pauses until the beats are evenly spaced. It can always be done."
      </li>
    </ol>
    <p>
      "There’s a star for staying within par, one for taking no hints, and one for no wrong guesses. A check is free if your notebook already shows that it’s wrong."
    </p>
    <p>
      <b>"Doubt. "</b>
      "A pair of feet is certain if every drawing that fits your notebook joins it, directly or through others, and ruled out if none does. The notebook counts the rest, which are in doubt, and shows how many each take settled. That’s free."
    </p>
    <p>
      <b>"Hint. "</b>
      "While you draw, it erases a thread that’s ruled out, or else draws one that’s certain, or else sets the snails for a new take. You press Listen, and the take counts. Each of those costs the star for no hints. When there’s nothing left to do, it says to press Check, which is free."
    </p>
    <p>
      <b>"Undo. "</b>
      "Each press takes back your latest change to the threads or the pauses, or a hint’s, and Ctrl+Z (Cmd+Z on a Mac) does the same. It doesn’t give back a take or a star, and there’s no Redo. You can go back as far as your last reload, Start over, change of centipede or right Check."
    </p>
    <p>
      <b>"Race the snails. "</b>
      "Their score, beside par, is how many takes their hints need to leave nothing in doubt. Finish with three stars, nothing in doubt and no more takes than that, and you earn a crown to keep."
    </p>
    <details>
      <summary>"Keys"</summary>
      <shortcuts.Sheet commands={keys.commands(1)}/>
      <p>"The other feet have their own letters."</p>
    </details>
    <button class="primary" on.click={on.close()}>"Got it"</button>
  </dialog.Dialog>
}
