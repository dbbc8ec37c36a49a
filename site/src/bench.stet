// The signboards beside the draft: its name and size, and what it still needs.
import icons { Icon }
import ./art/lettering { Lettering }
import ./name { Name }
import ./navigation
import ./par { Verdict }
import ./plan { Side, longest_side, shortest_side }
import ./share { Share }
import ./workshop

pub view Heading() {
  live title = workshop.easel.draft.name
  live plan = workshop.painted

  <div class="signboard heading">
    <p class="district">"The sign painter's workshop"</p>
    <h2><Lettering text={@title}/></h2>
    <div class="fields">
      <NameField title={@title}/>
      <SideField label="Width" side={@plan.width} on.pick={workshop.resize(value, @plan.height)}/>
      <SideField label="Height" side={@plan.height} on.pick={workshop.resize(@plan.width, value)}/>
    </div>
  </div>
}

view NameField(title: Str) {
  var typed: Text = title

  // A phone's keyboard curls an apostrophe as it's typed.
  live wanted = @typed.replace("’", "'")
  live objection = name.objection(@wanted)

  task follow_draft {
    restart on title

    @typed = title
  }

  fn accept() { workshop.rename(Name.of(@wanted) else return) }

  // A name is taken once the typing pauses, so that it isn't left to be lost in a reload.
  task accept_after_pause {
    restart on @wanted

    await sleep(1s)
    accept()
  }

  <label>
    "Name"
    <input
      autocomplete="off"
      aria-invalid={@objection is not none}
      aria-describedby="objection"
      value={edit @typed}
      on.change={accept()}
    />
  </label>
  if @objection is some(reason) {
    <p id="objection" class="objection" role="alert">{reason}</p>
  }
}

view SideField(label: Str, side: Side, on.pick: Side) {
  <label>
    {label}
    <select value={side} on.change={on.pick(value)}>
      for choice in shortest_side..=longest_side { <option value={choice}>"{choice}"</option> }
    </select>
  </label>
}

pub view FreshStart() {
  <div class="fresh-start" role="group" aria-label="Replace the draft">
    <button class="tin" on.click={workshop.clear()}>
      <Icon name={icons.square_dashed}/>"Blank yard"
    </button>
    <button
      class="tin"
      on.click={workshop.copy_in(navigation.last_venue.name, navigation.last_venue.level)}
    >
      <Icon name={icons.stamp}/><span>"Copy {navigation.last_venue.name}"</span>
    </button>
  </div>
}

pub view Checklist() {
  var sent: Text? = none

  <div class="signboard checklist">
    <div role="status">
      if workshop.faults.is_empty() {
        <p class="standing">
          match workshop.easel.draft.win {
            some(
              best
            ) => "This street has been won in {best.par().with_noun("step", "steps")}, and can be shared."
            none => "This street is sound. It can be shared once it's been won."
          }
        </p>
      } else {
        <p class="standing">"This street isn't sound yet."</p>
        <ul>
          for fault in workshop.faults { <li class="fault">{fault}</li> }
        </ul>
      }
    </div>
    <div class="deeds">
      <button class="tin" disabled={workshop.layout is none} on.click={workshop.search()}>
        <Icon name={icons.search}/>"Find a way home"
      </button>
      <button class="tin" disabled={workshop.layout is none} on.click={navigation.start_trial()}>
        <Icon name={icons.footprints}/>"Try it"
      </button>
      <button
        class="tin bright share"
        disabled={workshop.easel.draft.win is none}
        on.click={@sent = workshop.share()}
      >
        <Icon name={icons.send}/>"Share"
      </button>
    </div>
    <div role="status">
      if workshop.verdict is some(verdict) { <p class="finding">{in_words(verdict)}</p> }
    </div>
  </div>
  if @sent is some(code) { <Share id={:painted(code)} on.close={@sent = none}/> }
}

fn in_words(verdict: Verdict) -> Text {
  match verdict {
    :shortest(level) => "There's a way home, and it's par {level.par()}."
    :hopeless => "This street can't be won."
    :not_found => "No way home was found."
  }
}
