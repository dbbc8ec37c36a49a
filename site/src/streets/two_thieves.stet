// Two thieves, who read the same signs.
import ../design { Design }

pub const designs: List<Design> = [
  Design {
    name: "Partners",
    advice: "Two thieves, each with his own sack. Both have to come before the elders.",
    solution: "<<>>v^",
    drawing: """
      ## ## ## :: ## ## ## ##
      ## ** .. .. .. Z+ ** ##
      :: 1> .. >. .. t2 2< ::
      ## .. .. .. .. T# ## ##
      ## ** B# b1 .. ** ## ##
      ## ## ## EE ## ## ## ##
      """,
  },
  Design {
    name: "Left and Right",
    advice: "They slip past each other without a word.",
    solution: "1<< 2^> 1v^^^^v",
    drawing: """
      ## :: ## ## ## :: ##
      ## 1v .. ** .. .. ##
      ## .. .. EE .. 2v ##
      B# b1 .. .. .. p2 P#
      ## .. .. .. Z- .. ##
      :: v. .. v. Z+ v. ::
      ## :: ## :: ## :: ##
      """,
  },
  Design {
    name: "Follow My Leader",
    advice: "What sends the first one home may do for the second.",
    solution: "2^^> 1> 2v< 1>>> 2vv<< 1^",
    drawing: """
      ## ## ## ## T# :: ##
      :: 2> .. 1> t2 >. ::
      ## .. ** .. .. .. ##
      ## EE .. ** .. s1 S#
      ## Z- .. .. Z+ .. ##
      :: <. .. b2 .. ^. ::
      ## ## ## B# ## ## ##
      """,
  },
  Design {
    name: "Crossed Paths",
    advice: "Each has robbed the far side of the square.",
    solution: "1><v<< 2^ 1vv>>>^^>",
    drawing: """
      ## ## :: ## ## ## :: ## ##
      :: 1> >. .. Z+ .. v. 2< ::
      ## .. .. .. .. Z- .. .. ##
      ## T# t2 .. EE .. b1 B# ##
      ## .. .. .. .. .. .. .. ##
      :: .. <1 .. v1 .. <. .. ::
      ## ## ## ## :: ## ## ## ##
      """,
  },
  Design {
    name: "Both Banks",
    advice: "Watch the one who is nearer to a way out.",
    solution: "1< 2^^ 1^v><><v^^v^v",
    drawing: """
      ## :: ## P# ## ## :: ##
      :: ^. .. p1 .. .. >. ::
      ## .. ~~ ~~ ~~ ~~ Z- ##
      ## 1^ ~~ EE .. .. v1 ::
      ## Z+ ~~ ~~ ~~ ~~ b2 B#
      :: 2> .. s2 .. .. >1 ::
      ## ## ## S# ## ## :: ##
      """,
  },
  Design {
    name: "Before Dawn",
    advice: "Every wind, every pole and every door. Bring them home.",
    solution: "1<>^><v> 2>> 1v 2< 1^^ 2v^><v<",
    drawing: """
      ## :: ## B# :: ## ## :: ##
      :: ^. .. b1 v1 .. .. <. ::
      ## .. Z- ~~ .. ~~ .. t2 T#
      ## 1^ ** ~~ .. ~~ ** 2^ ##
      ## EE Z+ .. .. .. .. .. ##
      :: <. .. p2 v1 s1 ** ** ##
      ## ## ## P# :: S# ## ## ##
      """,
  },
]
