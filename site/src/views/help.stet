// How to use the page, and what its figures take for granted.
import widgets/dialog
import widgets/shortcuts
import ../keys

pub view Help(on.close) {
  <dialog.Dialog class="help" aria-label="How it works" on.close={on.close()}>
    <div class="stack">
      <h2>"How it works"</h2>
      <p>
        "Taking a heavy camera off a telescope can make the whole tube swing. Enter the parts and limits, arrange the work as clips, and the page checks every second of it."
      </p>
      <ul>
        <li><b>"To take a part off:"</b>" Take weight, Unbolt, Set down."</li>
        <li><b>"To put one on:"</b>" Lift up, Bolt on, Release."</li>
        <li>
          <b>"To rebalance:"</b>
          " add a Balance clip, which slides the weights to marks on their rails, one at a time. Dashed outlines in the side view show where the weights would go."
        </li>
        <li><b>"To move a clip:"</b>" drag it, or use the left and right arrow keys."</li>
      </ul>
      <p>
        "If you aren't sure of a weight, enter a “Give or take” for that part. The job is then checked for the worst case, and a Balance clip still goes by the entered weights."
      </p>
      <p>
        "The pin holds the tube only while it's fully home, the motor during a tilt, and the brake at all other times. A clip that can't be done is flagged and left out. Only gravity is counted, so wind, friction and jolts are yours to allow for."
      </p>
      <shortcuts.Sheet commands={keys.commands}/>
      <button on.click={on.close()}>"Close"</button>
    </div>
  </dialog.Dialog>
}
