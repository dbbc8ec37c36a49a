// Longer errands, with signs that have to be read more than once.
import ../design { Design }

pub const designs: List<Design> = [
  Design {
    name: "Market Gate",
    advice: "A step between two signs swings them both.",
    solution: "^v^v>>^v><^v^",
    drawing: """
      ## ## ## :: T# ## ##
      ## ** .. v. t1 >. ::
      ## ** Z+ .. .. .. ##
      EE p1 .. .. .. v. ::
      ## P# .. .. .. .. ##
      ## ## .. 1^ .. ** ##
      ## ## ## :: ## ## ##
      """,
  },
  Design {
    name: "There and Back",
    advice: "A dead end sends him back to the same sign, which can say something new.",
    solution: ">>v^^^v^^vv^v^^",
    drawing: """
      ## ## ## B# ## ## ##
      ## ** .. b1 .. ** ##
      ## .. .. .. .. .. ##
      :: 1> .. >. .. .. ::
      ## ** Z+ .. .. ** ##
      ## ** T# t1 .. ** ##
      ## ## ## EE ## ## ##
      """,
  },
  Design {
    name: "Hold Still Please",
    advice: "The photographer would like her camera back, too.",
    solution: "><v^v^v^><^v",
    drawing: """
      ## ## ## :: ## ## ## ##
      :: 1> .. v. .. .. ** ##
      ## .. .. b1 B# .. .. ##
      :: .. .. >. .. >. .. ::
      ## ** .. .. Z+ s1 S# ##
      ## EE .. p1 .. v. .. ::
      ## ## ## P# ## :: ## ##
      """,
  },
  Design {
    name: "Round the Mango Tree",
    advice: "He takes the long way round. You needn't.",
    solution: ">^><>>v>vv<v^^^",
    drawing: """
      ## :: ## B# ## ## ##
      ## <. .. b1 .. ^. ::
      ## Z+ .. .. .. .. ##
      ## .. ** ** .. t1 T#
      ## 1^ .. .. .. .. ##
      ## .. EE p1 .. >. ##
      ## :: ## P# ## :: ##
      """,
  },
  Design {
    name: "Two Blind Alleys",
    advice: "A sign that points at a Zangbeto keeps him waiting under it.",
    solution: ">>v>v^v^v>>^v^v<>",
    drawing: """
      ## ## B# ## ## :: ## ##
      ## Z+ b1 .. ** .. ** ##
      :: 1> <. .. .. v. .. EE
      ## .. .. .. .. .. .. ##
      ## ** .. ** .. t1 .. ##
      ## ## :: ## ## T# ## ##
      """,
  },
  Design {
    name: "Every Stall",
    advice: "Four shops, and one night to visit them all.",
    solution: "^><>>v>>v^<>vv<<v^<>v",
    drawing: """
      ## :: ## ## T# ## ## ##
      :: <. .. .. t1 ^. .. ::
      B# b1 Z+ ** .. .. .. ##
      ## .. .. v. .. <. p1 P#
      ## 1^ .. .. .. .. .. ##
      ## ** EE ^. s1 ** ** ##
      ## ## ## :: S# ## ## ##
      """,
  },
]
