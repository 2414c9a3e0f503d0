import widgets/dialog { Dialog }
import widgets/shortcuts
import ./commands

pub view Help() {
  <Dialog aria-label="How to play" on.close={commands.close_help()}>
    <div class="stack">
      <h2 tabindex="-1" autofocus>"How to play"</h2>
      <p>
        "Your group starts on the lawn, and every tower is empty. Tourists go in and out by the doors, and between towers by the bridges. There are no secret passages, so you see every move."
      </p>
      <p>
        "Keep a count for each tower. If Rose has 3 and Sun has 1, and a pair crosses from Rose to Sun, then “three, one” becomes “one, three”."
      </p>
      <p>
        "When the bus comes, pick your counts, or type them from left to right and press Enter. Then the roofs lift. If you’re wrong, the page looks for one slip that would explain the whole error: a crossing that you missed or counted backward, or a party that you took for one more or one fewer."
      </p>
      <p>
        "To find where your count goes wrong, turn on "
        <strong>"Radio checks"</strong>
        " before you let them in. Twice on the way, everyone stops and the driver asks for your counts so far. You aren’t told if they’re right, so carry on from your own numbers. The verdict then explains each of the three stretches by itself. Only the final count earns stars."
      </p>
      <shortcuts.Sheet commands={commands.all}/>
      <button class="primary" on.click={commands.close_help()}>"Got it"</button>
    </div>
  </Dialog>
}
