import ./card
import ./controls { Controls }
import ./game
import ./prizes { Pips, Prizes }
import ./results { Results }
import ./stage { Stage }

view Page() {
  <main>
    <header class="masthead">
      <h1>"Ostrich " <i>"and"</i> " Jockey " <small>"Finish Separately"</small></h1>
      <p class="tally">"{game.tally} of {3 * card.count} rosettes"</p>
      <RaceCard/>
    </header>
    <div class="toy">
      <hgroup class="billing">
        <h2>"{game.event}. {game.fixture.title}"</h2>
        <p>{game.fixture.advice}</p>
      </hgroup>
      <div class="scene">
        <Stage/>
        <div role="status">
          if game.phase == :finished { <Results/> }
        </div>
      </div>
    </div>
    <Controls/>
    <footer>
      <Prizes won={game.won_in(game.event)} label="Rosettes in this event"/>
    </footer>
  </main>
}

view RaceCard() {
  <nav aria-label="Events">
    for number in card.numbers {
      <button
        class="plain"
        aria-label="Event {number}: {card.fixture(number).title}"
        aria-current={number == game.event}
        on.click={game.enter(number)}
      >
        "{number}"
        <Pips event={number}/>
      </button>
    }
  </nav>
}
