import ./scene/scene { Scene }
import ./tour/planner
import ./tour/week { Day }

var day = Day.monday

view Page() {
  <div class="app">
    <header>
      <h1>"Is Everyone Back Aboard?"</h1>
      <nav aria-label="Days">
        for choice in Day.all {
          <button aria-pressed={choice == @day} on.click={@day = choice}>{choice.title}</button>
        }
      </nav>
    </header>
    <main class="stage">
      <Scene day={@day} outing={planner.plan(@day, 1)} time={0} are_roofs_lifted={false}/>
    </main>
  </div>
}
