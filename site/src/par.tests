import ./grid { Square }
import ./plan { Cell, Figure, Plan }
import ./testing/samples { plan_of }

fn search_in(plan: Plan) -> Verdict { search(plan.street(), plan.start()) }

fn street_one_with(figure: Figure?) -> Plan {
  var plan = plan_of(1)
  plan.set(Square { column: 5, row: 2 }, Cell { ground: :road, figure })
  plan
}

test "the search gives the par, or is certain that there's no way home" {
  expect search_in(plan_of(1)) is :shortest(level) and level.par() == 5
  expect search_in(street_one_with(:sign(:up, none))) is :shortest(turned) and turned.par() == 8
  expect search_in(street_one_with(none)) == :hopeless
}

test "a search that gives up on a street that can be won says only that" {
  set_time_limit(120s)
  expect search_in(samples.long_way_round().plan) == :not_found
}

test "a street that only passing would win is hopeless" {
  expect search_in(samples.best_left_alone("::")) == :hopeless
}
