// How to play.
import widgets/dialog
import ./prose { Prose }

pub view Help(on.close, children: view()) {
  <dialog.Dialog class="help" aria-label="How to play" on.close={on.close()}>
    <h2 tabindex="-1" autofocus>"How to play"</h2>
    <p>
      "You're the spirit of the mountain, and you have one hand. Press on a geyser to hold its vent "
      "shut, or tap it to leave your hand there. The keys are A and D, or the left and right arrows."
    </p>
    <h3>"The geysers"</h3>
    <ul>
      <li>"An open one erupts once its heat and its pressure have both reached their notches."</li>
      <li>
        "A held one waits. Holding builds height up to a point, after which it can fall, so watch "
        "the height that's shown."
      </li>
      <li>
        "Once a held one boils, its steam pushes hot water through the crack, which can hurry the "
        "other."
      </li>
      <li>
        "An eruption spends water that the Kettle has to replace, and takes heat from the Kettle "
        "and the other chamber. Holding one cuts it short."
      </li>
    </ul>
    <h3>"The wishes"</h3>
    <ul>
      <li><b>"A tall plume"</b>" has to reach its height, from the geyser that's named."</li>
      <li><b>"Both together"</b>" has to last three minutes."</li>
      <li>
        <b>"One, then the other"</b>
        " is three minutes of each alone, in either order, with no overlap in between."
      </li>
    </ul>
    <p>
      "A party counts only what it's there to see. The dotted shapes on the chart are the ranger's "
      <Prose words="guess at the next 90 minutes, or up to closing, if your hand stays where it is."/>
    </p>
    <h3>"Going back"</h3>
    <p>
      <Prose words="Go back and Go forward move the clock 15 minutes, or you can press or drag on the chart. "/>
      "The day pauses, with your hand where it was then. What came later stays on the chart in gray "
      "until you resume, which forgets it. In the evening, you can press the chart or try a missed "
      "visit again. Going back costs no star, and a day counts when it reaches closing."
    </p>
    <h3>"Coming back"</h3>
    <p>
      "This browser keeps one unfinished day, the last that you played, for you to continue from the "
      "first screen. You can also see each weekday's best evening there, and your best try at the "
      "last day of open season that you finished."
    </p>
    children()
    <footer><button class="primary" on.click={on.close()}>"Close"</button></footer>
  </dialog.Dialog>
}
