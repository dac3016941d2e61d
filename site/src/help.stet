// The instructions, the keys, and the stable lad who gives away tips.
import widgets/dialog
import widgets/shortcuts { Command }
import ./game
import ./plan { Dial }
import ./shield

pub type Order = nudge(Dial, Int) | release | undo | help

pub const commands: List<Command<Order>> = [
  Command { id: :nudge(:clicks, 1), label: "Wind more", keys: "d" },
  Command { id: :nudge(:clicks, -1), label: "Wind less", keys: "a" },
  Command { id: :nudge(:heading, 1), label: "Steer left", keys: "w" },
  Command { id: :nudge(:heading, -1), label: "Steer right", keys: "s" },
  Command { id: :nudge(:grip, 1), label: "Tighten grip", keys: "e" },
  Command { id: :nudge(:grip, -1), label: "Loosen grip", keys: "q" },
  Command { id: :release, label: "Release, or skip", keys: "r" },
  Command { id: :undo, label: "Undo, in the Workshop", keys: "mod+z" },
  Command { id: :help, label: "How to play", keys: "?" },
]

pub view Instructions(on.close) {
  <dialog.Dialog
    class="instructions"
    aria-label="How to play"
    on.pointerup={shield.raise(event)}
    on.close={on.close()}
  >
    <h2>"How to play"</h2>
    <p>
      "The ostrich can run under the fences, and its jockey can only fly over them. Have him thrown, and have the bird there to catch him before the finish."
    </p>
    <ul>
      <li>
        <b>"The spring"</b>
        " is wound in whole clicks, and never regains any. As it unwinds, the bird slows."
      </li>
      <li>
        <b>"A bump"</b>
        " throws the jockey if its jolt is more than his grip. The looser the grip, the higher he goes."
      </li>
      <li>
        <b>"In the air"</b>" he keeps the speed he had, while the lightened bird pulls ahead."
      </li>
      <li>
        <b>"Hay and puddles"</b>
        " slow the bird down. "
        <b>"Awnings"</b>
        " bounce the jockey, and blue ones turn him back toward the track."
      </li>
      <li>
        <b>"The race counts"</b>
        " if he drops into the saddle from above, and they cross the line together."
      </li>
      <li>
        <b>"The brass ring"</b>" lights up when the chalked flight passes near enough to grab it."
      </li>
      <li>
        <b>"In the Workshop"</b>
        " you lay out a course of your own. Tap a heap of pieces to choose each in turn. While the picture has the focus, the arrow keys move the chosen one, further with Shift, and Delete removes it. Flip mirrors the course and the heading from left to right."
      </li>
    </ul>
    <shortcuts.Sheet commands={commands}/>
    <button class="primary" on.click={on.close()}>"To the races"</button>
  </dialog.Dialog>
}

// He gives away one dial each time he's asked, and forgets it all when the event or his tip
// changes.
pub view StableLad() {
  var asked = 0

  live hints: List<Text> = match game.fixture.tip {
    some(tip) => [
      "Head {tip.reading(:heading)}.",
      "Wind {tip.reading(:clicks)}.",
      "Grip {tip.reading(:grip)}.",
    ]
    none => ["I've no tip until the stewards find one."]
  }

  <p class="whisper" aria-live="polite">
    if @asked > 0 { "“{@hints[..@asked].join(" ")}”" }
  </p>
  <button aria-disabled={@asked == @hints.size} on.click={@asked = min(@asked + 1, @hints.size)}>
    match @asked {
      0 => "Ask the stable lad"
      _ if @asked < @hints.size => "Ask him more"
      else => "That's all he knows"
    }
  </button>
}
