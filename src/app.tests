// Lets a test pick the rival's move or skill in the middle of a game. These aren't in helpers/,
// because only this module's tests may change an App's fields.

pub fn build_for_rival(edit state: App, cell: Cell) {
  expect state.is_rivals_turn() and state.page is :plain
  state.apply_rivals_decision((edit current, edit _rng) => {
    current.build(cell) catch refusal { panic("the rival can't build there: {refusal.name}") }
  })
}

pub fn set_skill(edit state: App, skill: Skill) { state.skill = skill }
