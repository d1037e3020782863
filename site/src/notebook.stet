// The journal as she reads it.
import browser
import widgets/dialog
import ./rules/wildlife { Species }
import ./scene/menagerie
import ./scene/picture { at }
import ./session
import ./words

pub view JournalSheet() {
  <dialog.Sheet side={:right} aria-label="Field journal" on.close={session.enter(:walking)}>
    <div class="stack">
      <h2>"Field journal"</h2>
      <Sightings/>
      <button class="primary" on.click={session.enter(:walking)}>"Walk on"</button>
    </div>
  </dialog.Sheet>
}

pub view Sightings() {
  live sightings = session.trip.notes.sightings

  <p class="tally">
    if @sightings.is_empty() {
      "No animals noticed. To note one, come near and look at it for a moment."
    } else {
      "You noticed {@sightings.size} of the {Species.all.size} animals that live here."
    }
  </p>
  <ol class="sightings">
    for i, sighting in @sightings key i {
      species = sighting.animal.species
      <li>
        <canvas
          width="144"
          height="128"
          aria-hidden="true"
          on.mount={paint_portrait(element, species)}
        ></canvas>
        <div>
          <strong>"{i + 1}. {species.title}"</strong>
          <small>{words.circumstances(sighting)}</small>
          <p>{species.note}</p>
        </div>
      </li>
    }
  </ol>
}

fn paint_portrait(canvas: HTMLCanvasElement, species: Species) {
  pen = canvas.get_context("2d") else return
  menagerie.draw_portrait(pen, species, at(72.0, 64.0), 114.0)
}
