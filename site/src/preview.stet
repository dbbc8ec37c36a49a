// Which step is being previewed. That's the one whose marker is pointed at, or else the one whose
// marker visibly has the keyboard's focus.
import ./grid { Direction }

var pointed_at: Direction? = none
var focused_on: Direction? = none

pub live direction = @pointed_at else @focused_on

pub fn clear() {
  @pointed_at = none
  @focused_on = none
}

// Leaving the tab blurs a marker, though it stays the page's focused element, and coming back
// focuses it again. That mustn't begin or end a preview.
type Absence = not_away | left_previewing | left_idle

// What the pointer and the focus do on one marker.
pub helper marker(way: Direction) {
  var absence = Absence.not_away

  pub fn gain_pointer() { @pointed_at = way }

  pub fn lose_pointer() { @pointed_at = none }

  pub fn gain_focus() {
    match @absence {
      :not_away => if has_focus(".foothold:focus-visible") {
        @pointed_at = none
        @focused_on = way
      }
      :left_previewing => @focused_on = way
      :left_idle => {}
    }

    @absence = :not_away
  }

  pub fn lose_focus() {
    is_leaving_tab = has_focus(".foothold")
    if is_leaving_tab {
      @absence = if @focused_on == way { :left_previewing } else { :left_idle }
    }

    @focused_on = none
  }
}

fn has_focus(selector: Str) -> Bool {
  Window.find(selector, "aria-label").any(((_, is_focused)) => is_focused)
}
