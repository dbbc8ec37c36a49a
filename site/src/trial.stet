// The signboards that stand beside a draft while its painter tries it.
import icons { Icon }
import ./draft { longest_win }
import ./game
import ./navigation
import ./placard { Cheer, Plate }
import ./workshop

pub const advice = "Win in {longest_win} steps or fewer, and your street can be shared."

pub view TrialPlate() {
  <Plate portrait={1} district="Trying your street" name={workshop.easel.draft.name}>
    "{game.play.steps.with_noun("step", "steps")}"
  </Plate>
}

pub view TrialVerdict() {
  <Cheer>
    <p class="verdict" role="status">
      if game.play.steps > longest_win {
        "That took {game.play.steps.with_commas()} steps. A win of over {longest_win} doesn't count."
      } else if workshop.easel.draft.win is some(best) {
        "That wins in {game.play.steps.with_noun("step", "steps")}. "
        if best.par() < game.play.steps {
          "The shorter way, of {best.par()}, is kept."
        } else {
          "Your street can be shared."
        }
      } else {
        "That wins, but the draft has since been changed in another tab."
      }
    </p>
    <button class="tin bright" autofocus on.click={navigation.end_trial()}>
      <Icon name={icons.paintbrush}/>"Back to the workshop"
    </button>
  </Cheer>
}
