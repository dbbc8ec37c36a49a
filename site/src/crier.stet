// The line under the street, which says what happens next or how the street ended.
import ./drawing
import ./forecast
import ./game
import ./omens

table reason(is_lost: Bool) -> Str {
  true  => "This street can't be won from here."
  false => "No way home was found from here."
}

pub view Crier() {
  live is_urgent =
    game.outcome is :escaped | :hemmed_in or omens.forecasts.any(next => next.escapes)

  <p class="crier" class.urgent={@is_urgent} role="status">
    match game.outcome {
      :underway => "{forecast.in_words(omens.forecasts)}"
      :escaped => "He has slipped away into the night. Undo, and try another step."
      :hemmed_in => "No Zangbeto has room to step. Undo, and try another way."
      :solved if drawing.shows_home => "Everything is home. The elders will take it from here."
      :solved if game.play.position().thieves.size > 1 => "The thieves run on."
      :solved => "The thief runs on."
    }
    match game.shown_hint {
      some(:step(move)) => <span class="hint">" Try a step {move.direction.name}."</span>
      some(:go_back(steps)) => <span class="way-back">
        if game.outcome == :underway {
          <span class="reason">" {reason(game.guidance.is_lost)}"</span>
        }
        <button class="tin bright hint" on.click={game.go_back_as_hinted()}>
          "Go back {steps.with_noun("step", "steps")}"
        </button>
      </span>
      none => if game.must_switch {
        <span class="hint">" This Zangbeto has no room, so lead the other."</span>
      }
    }
  </p>
}
