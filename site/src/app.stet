// Follow the Honeyguide: a walk behind a bird that knows where the bees are.
import widgets/dialog
import widgets/shortcuts { Command }
import widgets/tooltips
import ./ending { Ending }
import ./notebook { JournalSheet }
import ./overlay { Overlay }
import ./rules/outing { Chore }
import ./scenery { Scenery }
import ./session
import ./sound
import ./steering
import ./welcome { Welcome }

// The outing ends unasked only once she has smoked or begun a cut, and with no comb on the ground.
// A cut that's begun without smoke is a sting.
claim before session.draw_map(haul) {
  dialog.confirm returned true or (haul.puffs.size + haul.stings.size > 0 and haul.wax is none)
}

// Nothing else changes the record.
claim never uses Storage.set except [session.draw_map]

type Action = call | toggle_binoculars | read_journal | toggle_sound | work(Chore)

const everyday_commands = [
  Command { id: Action.call, label: "Call the bird", keys: "c" },
  Command { id: Action.toggle_binoculars, label: "Raise or lower the binoculars", keys: "b" },
  Command { id: Action.read_journal, label: "Open the journal", keys: "j" },
  Command { id: Action.toggle_sound, label: "Turn the sound on or off", keys: "m" },
]

// A chore claims its key only while it can be done, since some layouts have E where D would be.
live commands = everyday_commands + Chore.all.filter(chore => session.can_do(chore)).map(chore => {
  (label, key) = overlay.control_for(chore)
  Command { id: Action.work(chore), label, keys: key.lower_ascii() }
})

var listener = shortcuts.Listener()

fn press_key(event: KeyEvent) {
  // A command runs once for each press, however long its key is held.
  if event.repeat { return steering.press_key(event) }
  match @listener.press(event, @commands) {
    some(:call) => session.call_bird()
    some(:toggle_binoculars) => session.toggle_binoculars()
    some(:read_journal) => session.enter(:reading_journal)
    some(:toggle_sound) => sound.toggle()
    some(:work(chore)) => session.do(chore)
    none => steering.press_key(event)
  }
}

view Page() {
  <main
    class="light"
    on.keydown={if session.is_running { press_key(event) }}
    on.keyup={steering.release_key(event)}
  >
    if session.phase != :ended { <Scenery/> }
    match session.phase {
      :welcome => <Welcome/>
      :walking | :reading_journal | :deciding => <Overlay/>
      :ended => <Ending/>
    }
    if session.phase == :reading_journal { <JournalSheet/> }
    <dialog.ConfirmDialog/>
    <tooltips.Tooltips/>
  </main>
}
