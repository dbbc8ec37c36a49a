// The signboards beside the draft: its name and size, and what it still needs.
import icons { Icon }
import ./art/lettering { Lettering }
import ./game
import ./name { Name }
import ./plan { Side, longest_side, shortest_side }
import ./workshop

pub view Heading() {
  live title = workshop.easel.draft.name
  live plan = workshop.painted

  <div class="signboard heading">
    <p class="district">"The sign painter's workshop"</p>
    <h2><Lettering text={@title}/></h2>
    <div class="fields">
      <NameField title={@title}/>
      <SideField label="Width" side={@plan.width} on.pick={workshop.resize(value, @plan.height)}/>
      <SideField label="Height" side={@plan.height} on.pick={workshop.resize(@plan.width, value)}/>
    </div>
  </div>
}

view NameField(title: Str) {
  var typed: Text = title

  // A phone's keyboard curls an apostrophe as it's typed.
  live wanted = @typed.replace("’", "'")
  live objection = name.objection(@wanted)

  task follow_draft {
    restart on title

    @typed = title
  }

  <label>
    "Name"
    <input
      autocomplete="off"
      aria-invalid={@objection is not none}
      aria-describedby="objection"
      value={edit @typed}
      on.change={if Name.of(@wanted) is some(accepted) { workshop.rename(accepted) }}
    />
  </label>
  if @objection is some(reason) {
    <p id="objection" class="objection" role="alert">{reason}</p>
  }
}

view SideField(label: Str, side: Side, on.pick: Side) {
  <label>
    {label}
    <select value={side} on.change={on.pick(value)}>
      for choice in shortest_side..=longest_side { <option value={choice}>"{choice}"</option> }
    </select>
  </label>
}

pub view FreshStart() {
  <div class="fresh-start" role="group" aria-label="Replace the draft">
    <button class="tin" on.click={workshop.clear()}>
      <Icon name={icons.square_dashed}/>"Blank yard"
    </button>
    <button class="tin" on.click={workshop.copy_in(game.place.name, game.place.level)}>
      <Icon name={icons.stamp}/><span>"Copy {game.place.name}"</span>
    </button>
  </div>
}

pub view Checklist() {
  <div class="signboard checklist">
    <div role="status">
      if workshop.faults.is_empty() {
        <p class="standing">"This street is sound."</p>
      } else {
        <p class="standing">"This street isn't sound yet."</p>
        <ul>
          for fault in workshop.faults { <li class="fault">{fault}</li> }
        </ul>
      }
    </div>
  </div>
}
