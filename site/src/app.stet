import icons { Icon }
import widgets/shortcuts
import widgets/tabs
import widgets/toasts
import ./bench { Bench }
import ./cabinet
import ./card
import ./controls { Controls }
import ./dials
import ./game
import ./guest
import ./help { Instructions, StableLad }
import ./prizes { Pips, Prizes }
import ./projector
import ./results { Results }
import ./sending { PostOffice }
import ./shield { Shield }
import ./sound
import ./stage { Stage }
import ./stewards { Stewards }
import ./venue { Venue }
import ./workshop

view Page() {
  var keys = shortcuts.Listener()
  var shows_help = false

  fn obey(key: KeyEvent) {
    match @keys.press(key, help.commands) {
      some(:nudge(dial, amount)) => dials.nudge(dial, amount)
      some(:release) if not key.repeat => projector.release_or_skip()
      some(:undo) if game.venue == :workshop => workshop.take_back()
      some(:help) => @shows_help = true
      else => return
    }
  }

  <main class.workshop={game.venue == :workshop} on.keydown={obey(event)}>
    <header class="masthead">
      <h1>"Ostrich " <i>"and"</i> " Jockey " <small>"Finish Separately"</small></h1>
      <p class="tally">"{cabinet.tally} of {3 * card.count} rosettes"</p>
      <RaceCard/>
    </header>
    <tabs.Panel id="events" class="toy">
      <hgroup class="billing">
        <h2>
          if game.venue is :event(number) { "{number}. " }
          {game.fixture.title}
        </h2>
        <p>{game.fixture.caption}</p>
      </hgroup>
      <div class="scene">
        <Stage/>
        <div role="status">
          if projector.phase == :finished { <Results/> }
        </div>
      </div>
    </tabs.Panel>
    if game.venue == :workshop { <Bench/> }
    <Controls/>
    if game.venue == :workshop {
      <div class="offices">
        <Stewards/>
        <PostOffice/>
      </div>
    }
    <footer>
      <Prizes
        won={if game.venue is :event(number) { cabinet.won_in(number) } else { [] }}
        label="Rosettes in this event"
      />
      <StableLad key={(game.venue, game.fixture.tip)}/>
      if game.venue == :guest {
        <button disabled={projector.is_racing} on.click={copy_to_workshop(event)}>
          "Copy to my workshop"
        </button>
      }
      <button on.click={@shows_help = true}>"How to play"</button>
      <button aria-label="Sound" aria-pressed={sound.is_on} on.click={sound.toggle()}>
        <Icon name={if sound.is_on { icons.volume_2 } else { icons.volume_x }}/>
      </button>
    </footer>
    if @shows_help { <Instructions on.close={@shows_help = false}/> }
    <Shield/>
    <toasts.ToastList/>
  </main>
}

fn copy_to_workshop(click: PointerEvent) {
  shield.raise(click)
  workshop.restart(workshop.Draft { title: guest.on_show.title, layout: guest.on_show.layout })
  game.enter(:workshop)
  Window.focus("stage")
}

view RaceCard() {
  live visiting: List<Venue> = if guest.last is none { [] } else { [:guest] }

  <tabs.Tabs
    id="events"
    class="race-card"
    aria-label="Events"
    items={card.numbers.map(number => Venue.event(number)) + [:workshop] + @visiting}
    selected={game.venue}
    on.select={game.enter(value)}
  >
    view label(entry) {
      match entry {
        :event(number) => {
          <span class="sr-only">"Event {number}: {card.fixture(number).title}"</span>
          <span class="numeral" aria-hidden="true">"{number}"</span>
          <Pips event={number}/>
        }
        :workshop => {
          <Icon name={icons.hammer}/>
          <small>"Workshop"</small>
        }
        :guest => {
          <Icon name={icons.mail_open}/>
          <small>"Guest"</small>
        }
      }
    }
  </tabs.Tabs>
}
