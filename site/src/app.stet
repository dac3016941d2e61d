import ./card
import ./controls { Controls }
import ./game
import ./results { Results }
import ./stage { Stage }

view Page() {
  <main>
    <header class="masthead">
      <h1>"Ostrich " <i>"and"</i> " Jockey " <small>"Finish Separately"</small></h1>
      <RaceCard/>
    </header>
    <div class="toy">
      <hgroup class="billing">
        <h2>"{game.event}. {game.fixture.title}"</h2>
        <p>{game.fixture.advice}</p>
      </hgroup>
      <div class="scene">
        <Stage/>
        <div role="status">
          if game.phase == :finished { <Results/> }
        </div>
      </div>
    </div>
    <Controls/>
  </main>
}

view RaceCard() {
  <nav aria-label="Events">
    for number in 1..=8 {
      <button
        class="plain"
        aria-label="Event {number}: {card.fixture(number).title}"
        aria-current={number == game.event}
        on.click={game.enter(number)}
      >
        "{number}"
      </button>
    }
  </nav>
}
