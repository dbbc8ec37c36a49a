// Streets to paint, share and play, and ways to win them.
import ../draft { Draft }
import ../name { Name }
import ../parcel
import ../plan { Plan }
import ../sketch
import ../town
import ./plays { moves }

pub fn plan_of(number: Int) -> Plan {
  level = town.visit(number).1
  Plan.copied(level.street, level.start)
}

pub fn sketched(drawing: Str) -> Plan {
  (street, start) = sketch.read(drawing) else panic("bad sketch")
  Plan.copied(street, start)
}

// Wins of street 8, either side of the longest that a painter may share.
pub const win_in_200 = ">>" + "v^".repeat(94) + "^^v^v^v^^v"
pub const win_in_201 = ">>v^^^v^^v" + "<>".repeat(93) + "^vv^^"

pub fn won(name: Name, plan: Plan, route: Str) -> Draft {
  var draft = Draft(name, plan)
  expect draft.record_win(moves(route))
  draft
}

// As small as a street can be, with a par of 7.
pub fn mas_yard() -> Draft {
  plan = sketched("""
    ## ## ## ## ##
    ## Z- .. .. ##
    ## 1> .. >. ::
    ## .. .. t1 T#
    ## ## ## EE ##
    """)

  won("Ma's Yard 2", plan, ">><v^><")
}

// The search gives up on this one, so its par is the painter's.
pub fn long_way_round() -> Draft {
  plan = sketched("""
    ## ## :: ## ## ## :: ## ##
    :: .. v. .. Z+ .. v. .. ::
    ## .. 1v .. .. Z- 2v .. ##
    ## T# t2 .. EE .. b1 B# ##
    ## .. .. .. .. .. .. .. ##
    :: .. <1 .. v1 .. <. .. ::
    ## ## ## ## :: ## ## ## ##
    """)

  won("Crossed Paths", plan, win_in_25)
}

// Left alone, he's home in four turns. But the Zangbeto can't take two steps without swinging the
// sign, which sends him back toward `behind`.
pub fn best_left_alone(behind: Str) -> Plan {
  sketched("""
    ## ## ## ## ## ::
    ## ## ## Z+ .. ##
    {behind} 1> .. v. ## ##
    ## ## B# b1 ## ##
    ## ## ## EE ## ##
    """)
}

const twenty_steps = "2vv<><>v 1<><><v 2^ 1^ 2v^v^v"
pub const win_in_25 = "{twenty_steps} 1> 2^ 1>v^"
pub const win_in_24 = "{twenty_steps} 2^ 1>>v"

pub fn address_of(draft: Draft) -> Text { "/?painted={parcel.pack(draft)}" }

// A parcel from when the Zangbeto could pass. It's street 2, won by six steps and a run.
pub const twice_round_by_a_run =
  "0107060b547769636520526f756e640101010101040101020000000d09010000000000010500000000000501"
    + "00000000000101010101010501000000000000000000000000000000000000000000000089000206000000000000000000000000000000000100020003ff94389094"
