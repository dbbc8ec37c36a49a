// One guardian, and the first things to know about a thief.
import ../design { Design }

pub const designs: List<Design> = [
  Design {
    name: "One Good Turn",
    advice: "A thief is lost in Porto-Novo, and runs wherever the signs point. Walk the "
      + "Zangbeto to the right, so that its wind swings the sign. Then keep stepping until he "
      + "reaches the elders.",
    solution: ">>><>",
    drawing: """
      ## ## ## ## ## ## ##
      ## ** Z+ .. .. .. ##
      :: .. 1> .. .. >. ::
      ## ## ** .. .. b1 B#
      ## ## ## ## ## EE ##
      """,
  },
  Design {
    name: "Twice Round",
    advice: "A half turn takes two passes. Get out of his way, and step beside the sign twice.",
    solution: "^><v^^",
    drawing: """
      ## ## ## ## ## EE ##
      ## ** .. .. .. t1 T#
      ## .. .. .. .. .. ##
      :: .. 1> .. Z+ v. ::
      ## .. .. .. .. .. ##
      ## ## ## ## ## :: ##
      """,
  },
  Design {
    name: "Two Corners",
    advice: "The thief reads a sign as he leaves it, so you can swing it while he stands "
      + "underneath.",
    solution: "^^>>v><^v",
    drawing: """
      ## ## ## ## ## :: ##
      :: .. 1> .. .. >. ::
      ## ** .. .. .. p1 P#
      ## EE Z+ .. .. v. ::
      ## ## ** ## ## :: ##
      """,
  },
  Design {
    name: "Standing Tall",
    advice: "There are no signs here. But a thief turns back when a Zangbeto stands in his way.",
    solution: ">>^v^v^",
    drawing: """
      ## ## ## ## ## ## ##
      ## ** .. .. B# ## ##
      EE .. 1> .. b1 .. ::
      ## .. .. Z+ .. .. ##
      ## ## ## ## ## ## ##
      """,
  },
  Design {
    name: "Tailor's Lane",
    advice: "The faint dots show where he will run if nothing changes.",
    solution: "<^<>vv^v^^",
    drawing: """
      ## :: ## T# ## ## ##
      ## ^. .. t1 ^. .. ::
      ## .. .. .. Z+ ** ##
      ## 1^ .. .. <. b1 EE
      ## .. .. .. .. B# ##
      ## :: ## ## :: ## ##
      """,
  },
  Design {
    name: "Three Doors",
    advice: "Clippers, cloth and phone. The elders receive nobody until his sack is empty.",
    solution: "v^<^v>v^v^v",
    drawing: """
      ## ## ## B# ## :: ##
      :: .. 1> b1 .. ^. ::
      ## .. .. ** .. Z+ ##
      ## EE .. .. .. t1 T#
      ## ^. .. p1 .. >. ::
      ## :: ## P# ## :: ##
      """,
  },
]
