// The dialog that explains what a person is looking at.
import widgets/dialog
import ./shield

// `children` is the list of keys.
pub view About(children: view(), on.close) {
  <dialog.Dialog
    aria-label="About this moon"
    on.pointerdown={shield.raise(event)}
    on.close={on.close()}
  >
    <div class="stack">
      // Otherwise Close gets the focus, and a short window opens at the end of the keys.
      <h2 tabindex="-1" autofocus>"Which way is down?"</h2>
      <p>
        "You're above the pole of a heap of gravel that's held together only by its own weight. "
        "Gravity pulls each grain toward all the others, and spin flings it away from the middle. "
        "Down is the two together, so it changes whenever the shape or the spin does."
      </p>
      <p>
        "Where the ground gets too steep for the gravel's grip, it slides, and uncovers pale rock "
        "that the sun hasn't yet darkened. On the dotted line, spin cancels gravity. A tip that "
        "reaches the line sheds its gravel into space."
      </p>
      <p>
        "Nobody knows how well real rubble grips, so Ground gives you three guesses. Once settled, "
        "Sand holds a slope of about 20°, Gravel 29° and Boulders 40°, and less when just moved."
      </p>
      <p>"Leave the moon alone for a while, and sunlight and meteors take over."</p>
      children()
      <button on.click={on.close()}>"Close"</button>
    </div>
  </dialog.Dialog>
}
