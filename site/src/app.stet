import widgets/shortcuts
import ./art/lettering { Lettering }
import ./board { Board }
import ./commands { Toolbar }
import ./crier { Crier }
import ./game
import ./placard { Applause, Errands, NamePlate }

view Page() {
  var keys = shortcuts.Listener()

  <div
    class="page light"
    on.keydown={if @keys.press(event, commands.all) is some(command) { commands.perform(command) }}
  >
    <header class="masthead">
      <h1><Lettering text="Every Sign Points Home"/></h1>
    </header>
    <main>
      <div class="name"><NamePlate/></div>
      <div class="stage"><Board/><Crier/></div>
      <div class="aside">
        if game.outcome == :solved { <Applause/> }
        <Toolbar/>
        if game.outcome != :solved { <Errands/> }
      </div>
    </main>
  </div>
}
