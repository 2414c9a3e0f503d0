import icons { Icon }
import ./commands
import ./game
import ./help { Help }
import ./panels/briefing { Briefing }
import ./panels/question { Question }
import ./panels/sharing { BrowserCopier, Copier, LinkNotice }
import ./panels/stars { StarRow }
import ./panels/verdict { Verdict }
import ./panels/watching { Watching }
import ./replay/replay { Replay }
import ./rules/answer { Answer }
import ./rules/round { Round }
import ./scene/scene { Scene }
import ./tour/progress { Progress }
import ./tour/week { Day }
import ./words

with Copier = BrowserCopier {}

// Whatever is pressed, stars are recorded only for an answer that the round took, and that's right.
claim before Progress.record { Round.submit returned true and Answer.is_right returned true }

// Nothing else writes over what's saved.
claim never uses Storage.set except [game.submit]

view Page() {
  live is_watching = game.round.phase == :watching
  live is_reviewing = game.round.are_roofs_lifted()

  <div class="app" on.keydown={commands.hear_key(event)}>
    <header class="masthead">
      <h1>"Is Everyone Back Aboard?"</h1>
      <Week/>
      <button class="plain help" aria-label="How to play" on.click={commands.open_help()}>
        <Icon name={icons.circle_question_mark}/>
      </button>
    </header>
    // layouts.css goes by these classes.
    <main
      class.watching={@is_watching}
      class.spelling-out={@is_watching and game.is_spelling_out}
      class.reviewing={@is_reviewing}
    >
      <Stage/>
      <Clipboard/>
      if @is_reviewing { <Replay/> }
    </main>
    if commands.is_help_open { <Help/> }
    <LinkNotice/>
  </div>
}

view Week() {
  <nav aria-label="Days">
    for day in Day.all {
      <button
        class="plain"
        aria-label={day.title}
        aria-description={game.earned.stars(day).with_noun("star", "stars")}
        aria-current={day == game.day}
        on.click={game.go_to(day)}
      >
        {day.title.first_bytes(3)}
        <StarRow earned={game.earned.stars(day)}/>
      </button>
    }
  </nav>
}

view Stage() {
  live crossing = game.spotlit.map(index => game.visit.crossings[index])

  <div class="stage">
    <Scene day={game.day} visit={game.visit} round={game.round} spotlit={@crossing}/>
    <div class="captions" role="status">
      if game.spotlit is some(index) {
        <p>"Crossing {index + 1}: {words.describe(game.visit.crossings[index])}"</p>
      }
    </div>
  </div>
}

view Clipboard() {
  <section class="clipboard" aria-label="The guide’s clipboard">
    <div class="paper">
      <p class="dateline">"{game.day.title} · {game.visit.castle.name}"</p>
      match game.round.phase {
        :briefing => <Briefing key={game.seed}/>
        :watching => <Watching/>
        :checking | :asking => <Question/>
        :reviewing(said) => <Verdict said={said}/>
      }
    </div>
  </section>
}
