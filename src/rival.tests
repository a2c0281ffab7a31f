import ./helpers { at, huts_around }

// Has `builder` surround `yard` but for one cell, which is returned. The other player builds far
// away.
fn nearly_closed(edit current: Game, builder: Player, yard: Cell) -> Cell {
  var elsewhere = grid.cell_count - 1
  huts = huts_around([yard])
  for cell in huts[1..] {
    if current.turn != builder {
      current.build(elsewhere)
      elsewhere -= 1
    }

    current.build(cell)
  }

  huts[0]
}

test "it closes a ring that lacks one hut" {
  var current = Game.new(:rival), rng = random.new(each(0..3))
  gap = nearly_closed(edit current, :rival, at(5, 3))
  current.build(at(24, 0))
  act(edit current, each(Skill.keen, Skill.ruthless), edit rng)
  expect current.board.ground[gap] == :fence(:rival)
}

fn play_out(yours: Skill, rivals: Skill, seed: Int) -> Game {
  var current = Game.new(Player.all[seed % 2]), rng = random.new(seed)
  while current.phase is not :over {
    act(edit current, if current.turn == :you { yours } else { rivals }, edit rng)
  }

  current
}

test "every skill plays a whole game of legal moves, and scores" {
  set_time_limit(120s)
  skill = each(Skill.all)
  expect score.total(play_out(skill, skill, 1).board, :rival) > 0
}

test "a ruthless rival builds villages, and beats a gentle one" {
  set_time_limit(120s)
  games = [0, 1, 2, 3].map(seed => play_out(:gentle, :ruthless, seed))
  expect games.all(ended => ended.leader() == :rival)
  expect games.any(ended => ended.board.villages.any(village => village.owner == :rival))
}
