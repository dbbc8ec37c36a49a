// Signs that share a pole.
import ../design { Design }

pub const designs: List<Design> = [
  Design {
    name: "Long Bamboo",
    advice: "Signs on the same pole swing together, however far apart they hang.",
    solution: "<><^>v^v^",
    drawing: """
      ## ## ## ## :: ## ##
      :: 1> .. .. v1 .. ::
      ## .. .. Z+ b1 B# ##
      ## ** ## ** .. ## ##
      ## EE .. .. >1 .. ::
      ## ## ## ## :: ## ##
      """,
  },
  Design {
    name: "Both Ends",
    advice: "Once he has passed one end of a pole, it is free to serve the other.",
    solution: "^^^>>v>v<v^^",
    drawing: """
      ## :: ## T# ## :: ##
      :: v1 .. t1 .. >1 ::
      ## .. .. .. .. .. ##
      ## .. .. .. .. p1 P#
      ## 1^ Z- EE .. >. ::
      ## :: ## ## ## :: ##
      """,
  },
  Design {
    name: "Two Poles",
    advice: "Each pole has its own color.",
    solution: "2v 1v 2v^ 1^ 2^ 1<<v^v^",
    drawing: """
      ## ## ## ## ## :: ##
      :: .. 1> .. Z- ^1 ::
      ## ** .. ** Z+ s1 S#
      :: .. <2 .. .. v1 ::
      ## B# b1 .. .. .. ##
      :: .. <2 .. EE ** ##
      ## ## :: ## ## ## ##
      """,
  },
  Design {
    name: "Twin Hands",
    advice: "These two hands always agree. His errands don't.",
    solution: ">>>v<vv>>><><<>><<>",
    drawing: """
      ## ## P# ## :: ## ## ##
      ## Z+ p1 .. .. .. EE ##
      ## .. .. .. .. ** .. ##
      :: 1> >1 .. >1 .. >. ::
      ## .. .. .. t1 .. .. ##
      ## ## :: ## T# ## :: ##
      """,
  },
  Design {
    name: "Across the Square",
    advice: "Mind what else swings when you swing a sign.",
    solution: "1v<><vv^v 2<^ 1^> 2vv^^",
    drawing: """
      ## :: ## B# ## :: ##
      :: <1 .. b1 .. ^2 ::
      ## .. .. .. ** Z+ ##
      ## .. EE <1 .. t1 T#
      ## 1^ .. .. .. Z- ##
      ## .. .. <. p1 ^2 ::
      ## :: ## :: P# :: ##
      """,
  },
  Design {
    name: "Sign Painters' Row",
    advice: "Two poles and four doors. The barber's is the nearest.",
    solution: "1><v< 2><><v^ 1> 2v^v 1>^v^>",
    drawing: """
      ## ## :: ## T# ## :: ## ##
      :: .. <1 Z+ t1 .. v1 .. ::
      ## B# b1 .. .. Z- .. ** ##
      :: 1> ^. .. ^2 .. v. .. ::
      ## .. .. .. .. .. .. ** ##
      ## EE .. s1 ^2 p1 ** ## ##
      ## ## ## S# :: P# ## ## ##
      """,
  },
]
