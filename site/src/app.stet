import ./art/lettering { Lettering }
import ./board { Board }
import ./play { Play }
import ./town

view Page() {
  <div class="page">
    <header class="masthead">
      <h1><Lettering text="Every Sign Points Home"/></h1>
    </header>
    <Board play={Play(town.visit(36).1)}/>
  </div>
}
