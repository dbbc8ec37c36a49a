// Guardians that whirl in opposite ways.
import ../design { Design }

pub const designs: List<Design> = [
  Design {
    name: "The Other Way",
    advice: "The green Zangbeto whirls counterclockwise, and the signs swing with it.",
    solution: "^>^<v<>^>",
    drawing: """
      ## :: ## ## ## ## ##
      :: <. .. .. 1< .. ::
      S# s1 .. .. ** ** ##
      :: v. Z- <. .. .. ::
      ## ** .. b1 B# ## ##
      ## ## ## EE ## ## ##
      """,
  },
  Design {
    name: "Two on Watch",
    advice: "Only one Zangbeto steps each turn. Press on the other one to lead it.",
    solution: "1<v 2v>>^ 1^ 2v 1^^",
    drawing: """
      ## ## :: ## ## ## ## ##
      ## .. .. .. ** .. EE ##
      ## .. 1v .. ** .. t1 T#
      ## .. Z+ Z- B# .. .. ##
      :: .. >. .. b1 .. v. ::
      ## ## :: ## ## ## :: ##
      """,
  },
  Design {
    name: "The Staircase",
    advice: "Three turns one way are one turn the other.",
    solution: "1> 2^<>^v><vvv 1^",
    drawing: """
      ## ## ## :: ## :: ##
      :: 1> .. ^. .. >. ::
      ## ** .. .. .. p1 P#
      ## Z- .. >. Z+ v. ::
      ## ** T# t1 .. .. ##
      ## EE .. v. .. ** ##
      ## ## ## :: ## ## ##
      """,
  },
  Design {
    name: "Palace Walls",
    advice: "Send one Zangbeto ahead while the thief is on a long stretch.",
    solution: "2^ 1^^>^>>>v^v^v^ 2v 1v",
    drawing: """
      ## :: ## B# ## ## :: ##
      :: ^. .. b1 .. .. >. ::
      ## .. .. ## ** .. .. ##
      ## 1^ ** EE ## .. t1 T#
      ## Z+ .. .. .. .. .. ##
      :: .. Z- >. p1 .. <. ::
      ## ## ## :: P# ## :: ##
      """,
  },
  Design {
    name: "Crosswinds",
    advice: "What one wind does, the other can undo.",
    solution: "1<^ 2>>^ 1v^v 2v 1^ 2<<^ 1v",
    drawing: """
      ## ## ## :: ## ## ##
      ## ** .. ^. s1 <. ::
      ## .. .. Z+ S# .. ##
      :: <. .. v. .. >. ::
      B# b1 Z- .. .. .. ##
      ## EE ** 1^ .. ** ##
      ## ## ## :: ## ## ##
      """,
  },
  Design {
    name: "The Long Braid",
    advice: "Start from the elders, and work backward.",
    solution: "1v 2>>><^ 1^^ 2vv< 1vvv<>>>",
    drawing: """
      ## ## ## :: ## T# :: ##
      :: 1> .. >. .. t1 ^. ::
      ## ** Z- Z+ .. .. .. ##
      :: ^. .. <. .. .. v. ::
      B# b1 .. .. .. ** .. ##
      :: v. p1 v. .. EE ** ##
      ## ## P# :: ## ## ## ##
      """,
  },
]
