// Everything in a street that moves.
import ./art/signs { Bracket, HangingSign, SharedPoles }
import ./art/thief { Runner }
import ./art/zangbeto { Zangbeto }
import ./motion { Scene }
import ./point { Point }

// Signs and thieves are drawn over the tall guardians, since the player has to be able to read
// them.
pub view Figures(scene: Scene, elders: Point) {
  for i, sign in scene.signs key i {
    <g transform="translate({sign.at.text()})"><Bracket/></g>
  }
  <SharedPoles signs={scene.signs}/>
  for guardian in scene.guardians.sorted_by(it => it.at.y) key guardian.spin {
    <g class="guardian" transform="translate({guardian.at.text()})">
      <Zangbeto spin={guardian.spin}/>
    </g>
  }
  for i, pose in scene.thieves key i {
    <g class="thief thief-{i}" transform="translate({pose.at.text()})">
      <Runner
        index={i}
        pose={pose}
        crouch={scene.crouch(pose)}
        bow={motion.nearness(pose.at, elders)}
      />
    </g>
  }
  for i, sign in scene.signs key i { <HangingSign pose={sign}/> }
}
