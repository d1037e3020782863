// Follow the Honeyguide: a walk behind a bird that knows where the bees are.
import ./overlay { Overlay }
import ./scenery { Scenery }
import ./session
import ./steering
import ./welcome { Welcome }

view Page() {
  <main
    class="light"
    on.keydown={if session.phase == :walking { steering.press_key(event) }}
    on.keyup={steering.release_key(event)}
  >
    <Scenery/>
    match session.phase {
      :welcome => <Welcome/>
      :walking => <Overlay/>
    }
  </main>
}
