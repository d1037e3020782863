// What's laid over the picture while she walks.
import icons { Icon }
import ./rules/outing { Chore }
import ./session
import ./sound
import ./steering
import ./words

pub view Overlay() {
  live heading = words.compass_point(session.trip.her.pose.heading)
  live walked = words.meters(session.trip.her.meters_walked)

  <header class="bar">
    <h1 class="sr-only">"Follow the Honeyguide"</h1>
    <p class="paper progress">
      <strong id="walked">{@walked}</strong>
      <span id="heading">"facing {@heading}"</span>
    </p>
    <Tools/>
  </header>
  if session.trip.is_nest_found { <Discovery/> } else { <Caption/> }
  if session.phase == :walking and session.pinch is some(shown) {
    <p
      class="paper pinch-notice"
      role="alert"
      style.left="{shown.x}px"
      style.top="{shown.y}px"
      style.scale="{shown.share}"
    >
      "Paused. Pinch to zoom back out."
    </p>
  }
}

view Tools() {
  live noticed = session.trip.notes.sightings.size

  <div class="paper tools">
    <button
      class="ghost"
      aria-label="Call"
      data-tip="Call the bird back"
      data-tip-keys="C"
      disabled={session.trip.is_nest_found}
      on.click={session.call_bird()}
    >
      <Icon name={icons.bird}/><span class="wide-only">"Call"</span>
    </button>
    <button
      class="ghost"
      aria-label="Binoculars"
      aria-pressed={session.trip.her.pose.has_binoculars_up()}
      data-tip="Raise or lower the binoculars"
      data-tip-keys="B"
      disabled={not session.can_use_binoculars()}
      on.click={session.toggle_binoculars()}
    >
      <Icon name={icons.binoculars}/><span class="wide-only">"Binoculars"</span>
    </button>
    <button
      class="ghost"
      aria-label="Journal"
      data-tip="See what you’ve noticed"
      data-tip-keys="J"
      on.click={session.enter(:reading_journal)}
    >
      <Icon name={icons.book_open}/><span class="wide-only">"Journal"</span>
      <span class="count" key={@noticed}>"{@noticed}"</span>
    </button>
    <button
      class="ghost"
      aria-label="Head home"
      data-tip="End the outing"
      on.click={session.head_home()}
    >
      <Icon name={icons.map}/><span class="wide-only">"Head home"</span>
    </button>
    <button
      class="ghost"
      aria-label={if sound.is_on { "Mute" } else { "Unmute" }}
      data-tip="Turn the sound on or off"
      data-tip-keys="M"
      on.click={sound.toggle()}
    >
      <Icon name={if sound.is_on { icons.volume_2 } else { icons.volume_x }}/>
    </button>
  </div>
}

// The words on a chore's button, and its key.
pub table control_for(chore: Chore) -> (Text, Text) {
  :puff      => ("Smoke", "F")
  :cut       => ("Cut", "E")
  :leave_wax => ("Leave", "L")
}

// She's free to harvest, or to go on exploring, before she ends the outing.
view Discovery() {
  live news = words.news(session.trip)
  live advice = words.advice(session.trip, session.screen)
  live supplies = words.supplies(session.trip.haul)

  <footer class="paper caption discovery">
    <div>
      <p role="alert"><strong>{@news}</strong>" {@advice}"</p>
      <p id="supplies">{@supplies}</p>
    </div>
    <div class="chores">
      for chore in [Chore.puff, Chore.cut] {
        <ChoreButton chore={chore} on.click={session.do(chore)}/>
      }
      <LeaveOrBack/>
      <button class="primary" autofocus on.click={session.head_home()}>"Sketch the map"</button>
    </div>
  </footer>
}

view ChoreButton(chore: Chore, ...button) {
  (label, key) = control_for(chore)
  <button aria-label={label} aria-keyshortcuts={key} disabled={not session.can_do(chore)} ...>
    {label}<kbd class="for-keys">{key}</kbd>
  </button>
}

view LeaveOrBack() {
  // A browser may send a finger's click to whatever is under it as it lifts, which is Leave if the
  // comb has gone meanwhile. A key's click has a count of 0.
  var was_back_touched = false

  if session.trip.haul.wax is none {
    <ChoreButton
      chore={:leave_wax}
      on.pointerdown={@was_back_touched = false}
      on.click={if event.click_count == 0 or not @was_back_touched { session.do(:leave_wax) }}
    />
  } else {
    <button
      class="back"
      aria-label="Back"
      aria-keyshortcuts="ArrowDown"
      disabled={not session.can_go_back()}
      on.pointerdown={
        @was_back_touched = true
        if event.button == 0 and session.can_go_back() { steering.press_back() }
      }
      // With this it follows a pointer that slips off it.
      on.pointermove={}
      on.pointerup={steering.release_back()}
      on.pointercancel={steering.release_back()}
      on.keydown={if event.key is " " | "Enter" and not event.repeat { steering.press_back() }}
      on.keyup={if event.key is " " | "Enter" { steering.release_back() }}
      on.blur={steering.release_back()}
      on.contextmenu={event.prevent_default()}
    >
      "Back"<kbd class="for-keys">"↓"</kbd>
    </button>
  }
}

view Caption() {
  live story = words.story(session.trip, session.screen)
  live whereabouts = words.whereabouts(session.trip)

  <footer class="paper caption">
    <p role="status">
      if session.call_bird.running { "“Brrrr-hm!” you call." } else { {@story} }
    </p>
    <p id="whereabouts">{@whereabouts}</p>
  </footer>
}
