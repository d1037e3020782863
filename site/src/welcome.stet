// The card that introduces the outing.
import ./session
import ./words

pub view Welcome() {
  <section class="paper welcome">
    <p class="eyebrow">"Woodland no. {session.number}"</p>
    <h1>"Follow the Honeyguide"</h1>
    <p>
      "In parts of Africa, a wild bird leads people to bees’ nests. They take the honey, and it "
      "gets the wax. One is chattering at you now."
    </p>
    <p>"Keep it in sight, and look around. To note an animal, turn to face it."</p>
    <p id="memory">{words.standing(session.remembered)}</p>
    <Instructions/>
    <button class="primary" autofocus on.click={session.set_out()}>"Follow the bird"</button>
  </section>
}

view Instructions() {
  <ul class="instructions">
    <li class="for-keys">
      <kbd>"↑"</kbd> <kbd>"↓"</kbd> " walk, " <kbd>"←"</kbd> <kbd>"→"</kbd> " turn. WASD works too."
    </li>
    <li>"Hold the picture to walk, or its edge to turn."</li>
    <li>"Binoculars " <kbd class="for-keys">"B"</kbd> " bring far-off animals closer."</li>
  </ul>
}
