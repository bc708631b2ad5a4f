// How the lab works, and what to try.
import widgets/dialog { Dialog }
import widgets/shortcuts
import ../commands
import ../console

pub view Guide() {
  <Dialog class="guide" aria-labelledby="guide-title" on.close={console.close_dialog()}>
    <h2 id="guide-title" tabindex="-1" autofocus>"How the lab works"</h2>
    <p>
      "From 09:00 to 17:00, changes come in faster than the phones could test them singly. So the lab "
      "tests them in batches, and stacks each batch on the ones ahead, hoping that those will pass. "
      "A batch that fails is halved until one change is left. The cause may be a bug, two changes "
      "that clash, or just a flaky phone."
    </p>
    <p>
      "You own the lab. Keep the wait short and the waste low, and don't reject anyone who's innocent."
    </p>
    <p>
      "With “Quarantine after”, the lab sets aside a phone that has raised that many false alarms, and "
      "a spare stands in until you release it. A rejection that's left without two witnesses is tried "
      "again, under a new number. You can also open a rejected change and choose “Try it again”."
    </p>
    <h3>"Three rules that no setting can bend"</h3>
    <ol>
      <li>"A change is accepted only when that exact stack has passed on every required model."</li>
      <li>"Removing a change voids every result that included it."</li>
      <li>"Nothing is rejected on a failure seen on just one phone."</li>
    </ol>
    <h3>"Things to try"</h3>
    <ul>
      <li>"Allow one retry, and see how much less time goes on chasing flakes."</li>
      <li>"Find a phone with many false alarms, put it in the drawer, and plug in its spare."</li>
      <li>"Set a Dodo to “Front only”, so that it never works on a hope."</li>
      <li>"Get through the Heatwave without rejecting an innocent."</li>
      <li>
        "Choose the Empty lab, submit two changes that only fail together, and step through the hunt."
      </li>
    </ul>
    <h3>"Keys"</h3>
    <shortcuts.Sheet commands={commands.all}/>
    <footer><button on.click={console.close_dialog()}>"Close"</button></footer>
  </Dialog>
}
