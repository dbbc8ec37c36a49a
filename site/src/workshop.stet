// The player's one draft, and what they can do to it.
import storage
import ./brush { Brush, Stroke }
import ./draft { Draft }
import ./easel { Easel }
import ./gallery
import ./grid { Square }
import ./level { Layout, Level }
import ./name { Name }
import ./par { Verdict }
import ./parcel
import ./plan { Plan, Side }
import ./rules { Move }
import ./soundness
import ./storage_keys

// Another tab's change is taken like one of this tab's own, so it too can be undone.
live saved = storage.slot<Text>(storage_keys.draft, "", on.outside_change: @easel.put(read_draft()))

pub var easel = Easel(read_draft())
pub var in_hand = Brush.pointer

var last_chosen = Square { column: 1, row: 1 }

pub live painted = @easel.draft.plan
pub live faults = soundness.faults(@painted)

// This is none unless the draft is sound.
pub live layout = if @faults.is_empty() {
  Layout.of(@painted.street(), @painted.start())
} else {
  none
}

// The chosen square, which moves in if its own is cut off.
pub live cursor = Square {
  column: min(@last_chosen.column, @painted.width - 1),
  row: min(@last_chosen.row, @painted.height - 1),
}

// What the last search found, until the plan changes.
pub var verdict: Verdict? = none

task forget_verdict {
  restart on @painted

  @verdict = none
}

// A draft that can't be read opens blank.
fn read_draft() -> Draft { parcel.unpack(@saved.value) else Draft.blank() }

fn save() { @saved.set(parcel.pack(@easel.draft)) }

fn change(take name: Name, take plan: Plan) {
  changed = @easel.draft.changed(name, plan)
  if changed == @easel.draft { return }
  @easel.put(changed)
  save()
}

pub fn pick_up(brush: Brush) { @in_hand = brush }

pub fn choose(at: Square) {
  if @painted.contains(at) { @last_chosen = at }
}

pub fn strike(stroke: Stroke) {
  change(@easel.draft.name, brush.struck(@painted, @cursor, stroke))
}

pub fn paint(at: Square) {
  choose(at)
  strike(:paint(@in_hand))
}

pub fn rename(name: Name) { change(name, @painted) }

pub fn resize(width: Side, height: Side) {
  change(@easel.draft.name, @painted.resized(width, height))
}

pub fn clear() {
  change(draft.untitled, Plan.blank(@painted.width, @painted.height))
}

pub fn copy_in(name: Name, level: Level) { change(name, Plan.copied(level.street, level.start)) }

pub fn record_win(moves: [Move]) {
  if @easel.record_win(moves) { save() }
}

pub fn search() {
  sound = @layout else return
  found = par.search(sound.street, sound.start)
  if found is :shortest(level) { record_win(level.solution) }
  @verdict = found
}

// Lists the draft on the barber's board, and gives its parcel. This is none until it's been won.
pub fn share() -> Text? {
  // With the search's solution, a street has the same address however it was won.
  if par.at_fewest(try @easel.draft.win) is some(fewest) { record_win(fewest.solution) }
  code = parcel.pack(@easel.draft)
  gallery.add(code, @easel.draft.name)
  code
}

pub fn undo() {
  if not @easel.can_undo() { return }
  @easel.undo()
  save()
}

pub fn redo() {
  if not @easel.can_redo() { return }
  @easel.redo()
  save()
}
