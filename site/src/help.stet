// The help dialog and the drawing's legend.
import widgets/dialog
import widgets/shortcuts
import ./commands

pub view Help() {
  <dialog.Dialog class="help" aria-label="Help" on.close={commands.close_dialog()}>
    <header class="row">
      <h2>"Keys, and how sound travels"</h2>
      <button class="end" on.click={commands.close_dialog()}>"Close"</button>
    </header>
    <p>
      "Single keys work while the plan has the focus. You can also click a square, drag on open ground to draw a room, and drag anything to move it."
    </p>
    <p>
      "Where things share a square, commands take the top one. To move or remove another, such as the door under a hum or an earlier stop, first go to it by its key or its entry in the text view."
    </p>
    <div class="sheets">
      <section><h3>"Moving"</h3><shortcuts.Sheet commands={commands.moving()}/></section>
      <section><h3>"Building"</h3><shortcuts.Sheet commands={commands.changing()}/></section>
      <section><h3>"Checking"</h3><shortcuts.Sheet commands={commands.checking()}/></section>
      <section><h3>"Sounds"</h3><shortcuts.Sheet commands={commands.placing_sounds()}/></section>
      <section><h3>"Anywhere"</h3><shortcuts.Sheet commands={commands.anywhere()}/></section>
    </div>
    <h3>"How the level changes"</h3>
    <ul>
      <li>
        "A door starts open, closed or locked, and a sound starts on or off. Press Enter on one to set that. A locked door is drawn with a padlock, passes sound as a closed one does, and opens with D. A sound that's off is struck through, and is heard nowhere."
      </li>
      <li>
        "Press Enter on a stop to add, alter or remove its changes. Each sets one door or one sound. They take effect from the step after the stop is reached, until another stop alters them."
      </li>
      <li>
        "The route avoids the doors that are locked by then, though the player can step out of a locked doorway."
      </li>
      <li>
        "Stops can share a square, so the route can come back. One on the same square as the stop before it is reached at the same step. After you go to a stop, N and P go on from its step."
      </li>
      <li>
        "While you're at a step, by N, P, Space or a warning, you see and hear the level as it is then. Otherwise you get the start. Edits to doors and sounds, and their entries, are always about the start."
      </li>
    </ul>
    <h3>"How sound travels"</h3>
    <ul>
      <li>
        "A square is one step. A sound loses 1 dB a step at the lowest pitch, and 1.7 dB at the highest. Below 30 dB it isn't heard."
      </li>
      <li>
        "Walls stop it. It takes the loudest way through the doorways, and seems to come from the last one."
      </li>
      <li>
        "A doorway takes 2 dB, and turning out of it up to 6 dB. A closed door takes 10 to 24 dB more, the most from high sounds."
      </li>
      <li>
        "A sound is drowned by one that's 10 dB louder and overlaps it in pitch, or by any that's 20 dB louder. Each is weighed alone, so several sounds don't add up to drown another."
      </li>
      <li>
        "A sound is made out at a step if it's heard there and isn't drowned, whatever its role."
      </li>
      <li>
        "The player steers by landmarks and clues that are made out. Background sounds only get in the way."
      </li>
      <li>
        "Two sounds are look-alikes if they have the same character, share half of the narrower pitch range, and are made out within three steps of each other. At least one has to be a landmark or a clue, and the other can have any role. Two background sounds are never look-alikes."
      </li>
      <li>
        "The player takes a shortest way between stops, and closed doors shut again behind them. In a doorway, they hear both rooms."
      </li>
    </ul>
    <h3>"How a sound ducks the others"</h3>
    <ul>
      <li>
        "Press Enter on any sound to switch on “Ducks the others”. Wherever it's heard, even if it's drowned, every sound that doesn't duck is 10 dB softer, and is described as ducked."
      </li>
      <li>
        "Ducking sounds never duck each other, and several together still take just 10 dB. One ducks nothing while it's off, or on squares that it's too soft ever to reach."
      </li>
      <li>
        "Closing or locking a door never makes anything louder. So a sound ducks wherever it would be heard with every door open, even while a shut door keeps you from hearing it."
      </li>
      <li>
        "A ducked sound keeps its direction, and isn't heard if it falls below 30 dB. Drowning, the warnings, the floor's colors and the headphones all go by the ducked levels."
      </li>
    </ul>
  </dialog.Dialog>
}

pub view Legend(singled_out: Text?) {
  <p class="legend" aria-hidden="true">
    if singled_out is some(name) {
      <span><i class="lit"></i>"Where {name} reaches"</span>
      <span><i class="hushed"></i>"Out of its reach"</span>
    } else {
      <span><i class="lit"></i>"Color of the loudest landmark"</span>
      <span><i class="hushed"></i>"No landmark"</span>
    }
    <span><i class="diamond"></i>"Clue"</span>
    <span><i class="dotted"></i>"Route"</span>
    <span><i class="solid"></i>"A sound's way to the cursor"</span>
  </p>
}
