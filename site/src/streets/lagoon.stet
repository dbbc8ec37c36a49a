// Water, which only the guardians cross.
import ../design { Design }

pub const designs: List<Design> = [
  Design {
    name: "Water's Edge",
    advice: "The Zangbeto cross the lagoon. The thief does not.",
    solution: "^^><^v>v^v",
    drawing: """
      ## ## ## ## ## :: ##
      :: 1> .. .. .. ^. ::
      ## .. ~~ ~~ ~~ b1 B#
      ~~ ~~ ~~ ~~ ~~ .. ##
      ~~ ~~ EE .. Z+ v. ::
      ~~ ~~ ## ## ## :: ##
      """,
  },
  Design {
    name: "Pirogue Landing",
    advice: "Water turns him back, as a wall does.",
    solution: "><><>>v><v^<^>",
    drawing: """
      ## :: ## P# ## ## ~~ ~~
      :: <. Z- p1 .. ^. ~~ ~~
      ## .. ~~ ~~ ~~ .. ~~ ~~
      ## .. ~~ ^. .. >. .. ::
      ## 1^ .. t1 T# .. .. ##
      ## :: ## EE ## :: ## ##
      """,
  },
  Design {
    name: "Two Bridges",
    advice: "He needs the bridges. The Zangbeto don't.",
    solution: "1> 2^^>v^v< 1> 2><v<< 1^",
    drawing: """
      ## ## :: ~~ ~~ ## :: ##
      :: 1> v. .. .. .. ^. ::
      ## Z- .. ~~ ~~ .. s1 S#
      ## B# .. ~~ ~~ .. .. ##
      EE b1 v. .. .. Z+ ^. ::
      ## ## :: ~~ ~~ ## :: ##
      """,
  },
  Design {
    name: "Stilt Houses",
    advice: "The walkways are narrow, and the water is wide.",
    solution: "v^vv><>^v^<^v^v^vv",
    drawing: """
      ~~ ~~ ~~ T# ~~ ~~ ~~ ~~
      ~~ ~~ ~~ t1 ~~ ** EE ~~
      :: 1> .. <1 .. Z+ v1 ::
      ## .. ~~ .. ~~ ~~ .. ##
      ## ** ~~ .. ~~ ~~ b1 B#
      :: .. .. v. .. .. >. ##
      ## ## ## :: ## ## :: ##
      """,
  },
  Design {
    name: "The Elders' Island",
    advice: "There is one way onto the island.",
    solution: "1^^^>^>>>v^v^v 2^v 1^",
    drawing: """
      ## :: ## B# ## ## :: ##
      :: ^. .. b1 .. .. >1 ::
      ## .. ~~ ~~ ~~ ~~ .. ##
      ## 1^ ~~ EE ** ~~ t1 T#
      ## .. ~~ .. ~~ ~~ .. ##
      ## Z+ Z- >. p1 .. ^1 ::
      ## :: ## :: P# ## :: ##
      """,
  },
  Design {
    name: "Fish Market",
    advice: "Cut across the water to get ahead of him.",
    solution: "1^^>>^>><^v^ 2><<v^<>> 1v",
    drawing: """
      ## ## ## :: ~~ ~~ ## :: ##
      :: 1> .. ^. .. .. t1 >. ::
      ## .. .. .. ~~ ~~ T# .. ##
      :: >1 .. v1 .. .. .. <. ::
      B# b1 Z+ Z- ~~ ~~ .. .. ##
      :: <. p1 ^. .. EE ~~ ** ##
      ## ## P# :: ~~ ~~ ~~ ## ##
      """,
  },
]
