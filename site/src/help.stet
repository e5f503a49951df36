// How to play.
import widgets/shortcuts
import ./commands

pub view Help() {
  <div class="help">
    <ul>
      <li>
        <b>"Sheep follow wool and flee wolf. "</b>
        "Each goes by the one side of you that it can see. The ground is pale where they'd see wool, and dark where they'd see wolf."
      </li>
      <li>
        <b>"Brambles catch the side that touches them. "</b>
        "The thread runs until you bite it. A side that's down to half its stitches shows wolf."
      </li>
      <li>
        <b>"Turning around changes everything. "</b>
        "Keep facing lets you walk sideways or backward, so you choose which side they see."
      </li>
      <li>
        <b>"Loose yarn is a flimsy fence. "</b>
        "It holds a grazing sheep for good, a hurrying one for a moment, and a ram hardly at all."
      </li>
      <li>
        <b>"Unpick starts a fence wherever you stand. "</b>
        "Choose a side by its gauge, unpick it and trot off. The thread runs until you bite it."
      </li>
      <li>
        <b>"Darn sews loose yarn onto the chosen side. "</b>
        "Turn it on and walk over yarn that hasn't snapped, at half pace. A darn fools the sheep, but the farmer counts only the stitches that you kept on all day."
      </li>
      <li>
        <b>"Bleat calls the strays. "</b>
        "Sheep in earshot head for that spot for three seconds, unless they're in the pen. One that can see you still believes its eyes. You need ten seconds to get your breath back."
      </li>
      <li>
        <b>"Only sheep inside the gate count. "</b>
        "The day ends when they're all in, when you count heads, or at sunset, after three minutes."
      </li>
    </ul>
    <div>
      <p>
        "Steer with the arrow keys or WASD, or click or drag on the field. Hold Shift to keep facing the same way."
      </p>
      <shortcuts.Sheet commands={commands.all}/>
    </div>
  </div>
}
