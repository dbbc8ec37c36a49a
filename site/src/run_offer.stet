// The button that lets the thieves run, which is there only while a run is on offer.
import icons { Icon }
import ./game

pub view RunOffer() {
  live label = if game.play.position().thieves.size > 1 { "Let them run" } else { "Let him run" }

  if game.can_run {
    <button class="tin bright run" aria-keyshortcuts="F" on.click={game.let_run()}>
      <Icon name={icons.fast_forward}/>{@label}
    </button>
  }

  // A screen reader hears a change only in a region that was already there.
  <p class="sr-only offer" role="status">
    if game.can_run { "{@label} is on offer. Its key is F." }
  </p>
}
