// How to play, in four pictures.
import widgets/shortcuts
import ./art/lettering { Lettering }
import ./art/scenery { Elders }
import ./art/signs { HandBoard }
import ./art/thief { Runner }
import ./art/zangbeto { Zangbeto }
import ./commands
import ./fittings
import ./motion { ThiefPose }
import ./notice { Notice }
import ./point { Point }

const posed_thief = ThiefPose {
  at: Point { x: 0.0, y: 0.0 },
  faces_left: false,
  stride: 0.0,
  sack: [:barber, :phones],
}

pub view Help(on.close) {
  <Notice title="How to play" on.close={on.close()}>
    <p class="story">
      "It is night in Porto-Novo, and a thief who doesn't know the streets runs wherever the shop "
      "signs point. You choose the steps of the Zangbeto, the guardians of the night."
    </p>
    <div class="lessons">
      <Lesson title="You step">
        view picture() {
          <g transform="translate(0 18) scale(0.8)"><Zangbeto spin={:clockwise}/></g>
        }
        "Each turn, move one Zangbeto one square. It can cross water, but it's too tall to pass "
        "under a sign."
      </Lesson>
      <Lesson title="The signs swing">
        view picture() { <HandBoard pole={none}/> }
        "Every sign beside the square that it lands on makes a quarter turn, the way that it "
        "whirls. Corners don't count. Signs on one pole turn together."
      </Lesson>
      <Lesson title="He runs">
        view picture() {
          <Runner index={0} pose={posed_thief} crouch={0.0} bow={0.0}/>
        }
        "He runs straight, follows any sign above him, and turns back if he's blocked. An arrow "
        "shows his next step, and a step of yours that would change it shows the new arrow."
      </Lesson>
      <Lesson title="Bring him home">
        view picture() { <Elders/> }
        "He drops each stolen thing on its own shop's mat. Once his sack is empty, lead him to "
        "the elders. Keep him from any way out, which is marked " <i lang="fr">"sortie"</i> "."
      </Lesson>
    </div>
    <p class="note ending">
      "Once his way leads home, and the Zangbeto can keep stepping without changing it, you can "
      "press “Let him run”, or F. That takes the remaining steps for you, and each one counts."
    </p>
    <shortcuts.Sheet class="keys" commands={commands.all}/>
    <h3 class="painting"><Lettering text="Paint a street"/></h3>
    <p class="note">
      "In the workshop, pick a brush and press a square, or move with the arrow keys and paint with "
      "Enter. Once your street is sound and has been won, you can send it to a friend."
    </p>
    <shortcuts.Sheet class="keys" commands={fittings.commands}/>
  </Notice>
}

view Lesson(title: Str, picture: view(), children: view()) {
  <section>
    <svg viewBox="-62 -62 124 124" aria-hidden="true">picture()</svg>
    <div>
      <h3><Lettering text={title}/></h3>
      <p>children()</p>
    </div>
  </section>
}
