import ./helpers/positions {
  after_only_rival_builds, after_rival_builds, at, huts_around, marked, rings_of_six,
  six_households, two_yards,
}

test "it closes a ring that lacks one hut" {
  huts = huts_around([at(5, 3)])
  var current = after_rival_builds(huts[1..]), rng = random.new(each(0..3))
  current.build(at(24, 0))
  act(edit current, each(Skill.keen, Skill.ruthless), edit rng)
  expect current.board.ground[huts[0]] == :fence(:rival)
}

test "it takes the largest household, if none leads to a village" {
  huts = marked(two_yards, 'o')
  var current = after_rival_builds(huts + [at(2, 2)]), rng = random.new(1)
  expect current.offer_count() == 3
  act(edit current, each(Skill.all), edit rng)
  expect score.total(current.board, :rival) == 14
}

test "of two households that it values alike, it takes the one with fewer huts" {
  // Each ring counts twice, along with its best neighbor: 7 + 7 + 13 and 10 + 10 + 7.
  neighbors = huts_around([at(4, 2), at(3, 3), at(2, 4), at(22, 2)])
  both = huts_around([at(12, 2), at(15, 3), at(17, 3)]).filter(hut => hut != at(14, 2))
  var current = after_rival_builds(neighbors + both + [at(14, 2)]), rng = random.new(1)
  :choosing_household(offers) = copy current.phase else panic("nothing was offered")
  expect offers.map(offer => worth(current.board, offer, 12, :keen)) == [27.0, 27.0]

  act(edit current, :keen, edit rng)
  expect current.board.households[2].yard == [at(12, 2)]
}

test "it takes the village that scores most" {
  huts = rings_of_six([at(3, 1), at(12, 4), at(9, 1), at(6, 4)])
  var current = after_rival_builds(huts), rng = random.new(1)
  expect current.offer_count() == 3  // Two are worth 66.
  act(edit current, each(Skill.all), edit rng)
  expect score.total(current.board, :rival) == 28 + 90
}

// Returns how many huts each of a player's plans lacks, and its points.
fn plans_of(current: Game, player: Player) -> List<(Int, Int)> {
  plans.all(current.board, player, current.side(player).huts_left)
    .map(plan => (Int(plan.missing.size), plan.outcome.points))
}

const all_but_five_huts =
  six_households[..30] + [at(0, 6), at(24, 6), at(10, 10), at(16, 10), at(24, 10)]

test "with five huts left it builds, though neither player has a plan" {
  var current = after_only_rival_builds(all_but_five_huts), rng = random.new(1)
  current.build(at(12, 6))
  expect Player.all.all(player => plans_of(current, player).is_empty())
  act(edit current, each(Skill.all), edit rng)
  expect current.side(:rival).huts_left == 4 and not current.side(:rival).has_passed
}

test "with four huts left it builds if it has a plan, though you have none" {
  var current = after_only_rival_builds(all_but_five_huts + [at(18, 10)]), rng = random.new(1)
  current.build(at(12, 6))
  expect plans_of(current, :rival) == [(4, 7)] and plans_of(current, :you).is_empty()
  act(edit current, each(Skill.all), edit rng)
  expect current.side(:rival).huts_left == 3 and not current.side(:rival).has_passed
}

test "your plan keeps it building, even if that lacks more huts than the rival has" {
  var current = after_only_rival_builds(six_households + [at(0, 6), at(24, 6)]), rng = random.new(1)
  current.build(at(12, 6))
  current.pass()
  current.build(at(14, 6))
  expect plans_of(current, :you) == [(4, 7), (4, 7)] and plans_of(current, :rival).is_empty()
  act(edit current, each(Skill.all), edit rng)
  expect current.side(:rival).huts_left == 1
}

fn play_out(yours: Skill, rivals: Skill, seed: Int) -> Game {
  var current = Game.new(Player.all[seed % 2]), rng = random.new(seed)
  while current.phase is not :over {
    act(edit current, if current.turn == :you { yours } else { rivals }, edit rng)
  }

  current
}

test "every skill plays a whole game of legal moves, and scores" {
  set_time_limit(120s)
  skill = each(Skill.all)
  expect score.total(play_out(skill, skill, 1).board, :rival) > 0
}

test "a ruthless rival builds villages, and beats a gentle one" {
  set_time_limit(120s)
  games = [0, 1, 2, 3].map(seed => play_out(:gentle, :ruthless, seed))
  expect games.all(ended => ended.leader() == :rival)
  expect games.any(ended => ended.board.villages.any(village => village.owner == :rival))
}
