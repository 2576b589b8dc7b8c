// The lists beside the park. Their rows are buttons, so the game can be played without aiming at a
// moving dog, and by the keyboard alone.
import browser
import ./aim
import ./clicks
import ./game
import ./paint/brush { Brush }
import ./paint/dog { Pose, paint_dog }
import ./rules/dogs { Dog }
import ./rules/puzzles { Puzzle }
import ./words

pub view Roster() {
  live dogs = game.session.occasion.dogs()

  <aside class.roomy={@dogs.size <= 10 and game.session.puzzle() is none}>
    <Gates/>
    if game.session.puzzle() is some(puzzle) { <StillToCome key={puzzle} puzzle={puzzle}/> }
    <h2>"Who is chasing whom"</h2>
    <ul class="dogs">
      for dog in @dogs { <DogRow dog={dog}/> }
    </ul>
  </aside>
}

// There's a row for each owner who could be waiting, so that the list below never moves.
view Gates() {
  live queue = game.session.queue()

  <h2>"At the gates"</h2>
  <ul class="gates" tabindex="-1">
    for dog in @queue {
      gate = game.session.park.pack.wanted.get(dog) else continue
      <li style.border-color={dog.color}>
        <button
          class="plain"
          aria-label="Throw to {dog.owner} at {gate.title}"
          on.click={aim.click_gate(gate, clicks.is_repeat(event))}
        >
          <span><b>"{dog.owner} wants {dog.title}"</b><small>{gate.title}</small></span>
          if game.session.puzzle() is none {
            <span class="note">"{game.session.wait_for(dog).to_int_clamped()} s"</span>
          }
        </button>
      </li>
    }
    for _ in @queue.size..game.session.occasion.owners_at_once() {
      <li class="vacant">"Nobody yet"</li>
    }
  </ul>
}

// It keeps the height that it opened with, for the same reason.
view StillToCome(puzzle: Puzzle) {
  live parts = puzzle.layout().still_to_come(game.session.park.pack)
  var rows = @parts.size

  <h2>"Still to come"</h2>
  <ol class="to-come" style.min-height="{1.25 * F64(@rows)}rem">
    for part in @parts key part.dog {
      <li style.border-color={part.dog.color}>
        "{part.dog.owner}, for {part.dog.title}, at {part.gate.title}"
      </li>
    }
    if @parts.is_empty() { <li class="vacant">"Nobody else"</li> }
  </ol>
}

view DogRow(dog: Dog) {
  live target = game.session.park.pack.targets.get(dog)
  live likes = words.likes(game.session.park.pack, dog)

  <li
    style.border-color={dog.color}
    on.pointermove={aim.point_at_row(dog)}
    on.pointerleave={aim.point_at_row(none)}
  >
    <button
      class="plain"
      aria-label={dog.title}
      aria-describedby="about-{dog.name} next-pick"
      aria-pressed={aim.leader == dog}
      disabled={@target is none}
      on.click={aim.click_dog(dog, clicks.is_repeat(event))}
      on.focus={aim.focus_row(dog)}
      on.blur={aim.focus_row(none)}
    >
      <Portrait dog={dog}/>
      <span id="about-{dog.name}">
        if @target is some(target) {
          <span class="chase"><b>{dog.title}</b>" → {words.target(dog, target)}"</span>
          <small>{@likes}</small>
        } else {
          <span class="chase"><b>{dog.title}</b>" is home"</span>
        }
      </span>
      if game.session.park.pack.wanted.has(dog) { <span class="note wanted">"wanted"</span> }
    </button>
  </li>
}

pub view Portrait(dog: Dog) {
  <canvas
    width="180"
    height="138"
    aria-hidden="true"
    on.mount={if Brush.close_up(element, 66.0) is some(brush) { paint_dog(brush, dog, Pose {}) }}
  ></canvas>
}
