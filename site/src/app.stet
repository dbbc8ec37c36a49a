import icons { Icon }
import widgets/dialog
import widgets/shortcuts
import widgets/tooltips
import ./art/lettering { Lettering }
import ./band { BrowserSpeaker, SoundSwitch, Speaker }
import ./bench { Checklist, FreshStart, Heading }
import ./board { Board }
import ./canvas { Brushes, Canvas }
import ./commands { HintButton, PaintButton, Toolbar }
import ./crier { Crier }
import ./directory { Directory }
import ./drawer { Retries }
import ./drawing
import ./fittings { Fittings, Rewinder }
import ./gallery
import ./game
import ./journal
import ./help { Help }
import ./navigation
import ./placard { Applause, Errands, NamePlate }
import ./roadblock { Roadblock }
import ./run_offer { RunOffer }
import ./trial { TrialPlate, TrialVerdict }
import ./venue { Venue }

// Each of these claims that what it does for a painted street stays under that kind of street's
// keys, where no numbered street's steps or score are kept.
claim never uses drawer.remove except [journal.forget_painted, gallery.remove]
claim never uses drawer.write except [journal.write, gallery.write]

with Speaker = BrowserSpeaker {}

view Page() {
  var keys = shortcuts.Listener()
  var shows_directory = false
  var shows_help = false

  <div
    class="page light"
    on.keydown={match navigation.screen {
      :playing(_) => if @keys.press(event, commands.all) is some(command) {
        commands.perform(command)
      }
      :workshop => if @keys.press(event, fittings.commands) is some(command) {
        fittings.perform(command)
      }
      :roadblock => {}
    }}
  >
    <header class="masthead">
      <h1><Lettering text="Every Sign Points Home"/></h1>
      <button class="tin" aria-label="Streets" on.click={@shows_directory = true}>
        <Icon name={icons.signpost}/><span class="wide-only">"Streets"</span>
      </button>
      if navigation.screen is :workshop {
        <button class="tin" aria-label="Back to the street" on.click={navigation.leave_workshop()}>
          <Icon name={icons.arrow_left}/><span class="wide-only">"Back to the street"</span>
        </button>
      } else {
        <button class="tin" aria-label="Paint a street" on.click={navigation.go_to_workshop()}>
          <Icon name={icons.paintbrush}/><span class="wide-only">"Paint a street"</span>
        </button>
      }
      <button class="tin" aria-label="How to play" on.click={@shows_help = true}>
        <Icon name={icons.book_open}/><span class="wide-only">"How to play"</span>
      </button>
      <SoundSwitch/>
    </header>
    <main>
      match navigation.screen {
        :playing(:street(venue)) => <Street venue={venue}/>
        :playing(:trial(_)) => <Trial/>
        :workshop => <Workshop/>
        :roadblock => <Roadblock on.browse={@shows_directory = true}/>
      }
    </main>
    if @shows_help { <Help on.close={@shows_help = false}/> }
    if @shows_directory { <Directory on.close={@shows_directory = false}/> }
    <dialog.ConfirmDialog/>
    <Retries/>
  </div>
}

view Street(venue: Venue) {
  <Playing advice={venue.advice}>
    view plate() { <NamePlate venue={venue}/> }
    view cheer() { <Applause venue={venue}/> }
    view tool() { <HintButton/> }
  </Playing>
}

view Trial() {
  <Playing advice={trial.advice}>
    view plate() { <TrialPlate/> }
    view cheer() { <TrialVerdict/> }
    view tool() { <PaintButton/> }
  </Playing>
}

view Playing(advice: Str, plate: view(), cheer: view(), tool: view()) {
  live keeps_room_for_run = not drawing.shows_home and not game.can_run

  <div class="name">plate()</div>
  <div class="stage"><Board/><Crier/></div>
  <div class="aside" class.spare={@keeps_room_for_run}>
    if drawing.shows_home { cheer() }
    <Toolbar>tool()</Toolbar>
    <RunOffer/>
    if not drawing.shows_home { <Errands advice={advice}/> }
  </div>
}

view Workshop() {
  <div class="name"><Heading/></div>
  <div class="stage"><Brushes/><Canvas/><Fittings/></div>
  <div class="aside"><Rewinder/><Checklist/><FreshStart/></div>
  <tooltips.Tooltips/>
}
