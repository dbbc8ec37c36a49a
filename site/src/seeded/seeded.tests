import test_tabs { open_tab }
import ../survey
import ../testing/player { name_shown, score_shown }
import ../testing/plays
import ../town { StreetNumber }

test "a seeded street is well formed, and has what its recipe asks for" (seed: StreetNumber) {
  set_time_limit(120s)
  (level, recipe) = (level_for(seed), recipe_for(seed))
  expect survey.flaws(level) == []
  expect level.par() >= 11
  expect level.start.guardians.map(guardian => guardian.spin) == recipe.spins
  expect (level.start.thieves.size == 2) == recipe.has_partner
  expect level.start.signs.any(sign => sign.pole is not none) == recipe.has_pole
  expect (level.street.find(:water) is not none) == recipe.has_lagoon
}

// test/every_street.stet holds all the others to their fingerprints.
test "a seed always gives the same street, and the next seed another" {
  expect survey.drawing(level_for(40)) == """
    ## :: ## T# :: ~~ ## ##
    :: <. .. t1 v. B# .. ##
    ## .. v. .. .. b1 1< ##
    ## EE .. .. .. ~~ .. ##
    ## .. .. S# .. Z+ .. ##
    ## Z- >. s1 v. ~~ .. ##
    ## ## :: ## :: ~~ ## ##
    """
  expect level_for(40) == level_for(40)
  expect level_for(40).street != level_for(41).street
}

// The page runs the generator as JavaScript, while the other tests run it as native code.
test "a route that once solved a seeded street at par still does on the page" with test_tabs {
  (number, name, route) = each(
    (37, "Hibiscus Row", ">^v<v<v^<<^>v"),
    (40, "Indigo Corner", "1^>^<<vv^v> 2^>^>^^< 1^"),
    (75, "Drummer Corner", "1^>< 2v^v 1>< 2^v 1v^><>"),
    (9999, "Calabash Crossing", "1>v^<< 2^ 1> 2^ 1v^v^>"),
  )
  tab = open_tab("/?street={number}")
  player.walk_home(tab, route)
  par = plays.moves(route).size
  expect name_shown(tab) == name and tab.is_visible("Next street")
  expect score_shown(tab) == "{par} steps · par {par}"
}

// Street 38 once had a guardian walled up in a corner.
test "every guardian has a part in the solution" {
  level = level_for(each(37..=48))
  for i in 0..level.start.guardians.size { expect level.solution.any(move => move.guardian == i) }
}
