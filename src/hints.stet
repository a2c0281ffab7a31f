// Words for the side panel, about what just happened and what a move would do.
import ./game { Game }
import ./grid { Cell }
import ./outcome
import ./pieces { Household, Player }
import ./plans { Plan }
import ./rings
import ./score

table name(player: Player) -> Str {
  :you   => "You"
  :rival => "The rival"
}

table possessive(player: Player) -> Str {
  :you   => "Your"
  :rival => "The rival's"
}

// Returns none unless the player's last move was a pass, or closed a ring.
pub fn about_last_move(current: Game, player: Player) -> Text? {
  if current.side(player).has_passed { return "{name(player)} passed." }

  move = try current.side(player).last_move
  points = score.of_household(try move.household)
  village = move.village else return "{name(player)} closed a household: +{points}."
  "{name(player)} closed a village! +{points + score.of_village(current.board, village)}."
}

pub fn about_cell(current: Game, cell: Cell) -> Text {
  board = current.board
  match board.ground[cell] {
    :open => about_open_ground(current, cell)
    :hut(owner) => "{possessive(owner)} hut."
    :green(owner) => "{possessive(owner)} village green."
    :fence(owner) | :yard(owner) => {
      household = board.household_at(cell) else panic("a fence or a yard has a household")
      membership = if board.has_village_member(cell) { "In a village." } else { "In no village." }
      "{possessive(owner)} household. {about_household(household)}.\n{membership}"
    }
  }
}

fn about_open_ground(current: Game, cell: Cell) -> Text {
  board = current.board
  yours = game.neighbor_count(board, :you, cell)
  theirs = game.neighbor_count(board, :rival, cell)
  counts = "Neighbors here: {yours} yours, {theirs} the rival's."
  if current.phase is :over or not game.may_build(board, :you, cell) { return counts }

  households = rings.households_closed_by(board, :you, cell)
  outcomes = households.map(household => outcome.of(board, household))
  if outcomes.any(closed => closed.village is not none) {
    most = outcomes.map(closed => closed.points).max() else panic("a village has a household")
    return "A hut here closes a village: up to +{most}."
  }

  match households {
    [] => counts
    [household] => "A hut here closes a ring. {about_household(household)}."
    several => "A hut here closes {several.size} rings, and you choose one."
  }
}

fn about_household(household: Household) -> Text {
  "{household.huts().size} huts, reach {household.reach()}: +{score.of_household(household)}"
}

pub fn about_offer(current: Game, offer: Size) -> Text {
  match current.phase {
    :choosing_household(offers) => about_household(offers[offer])
    :choosing_village(offers) => {
      village = offers[offer]
      "{village.members.size} households: +{score.of_village(current.board, village)}"
    }
    :building | :over => panic("nothing is on offer")
  }
}

pub fn about_plan(plan: Plan) -> Text {
  suffix = if plan.closes_village() { " village" } else { "" }
  "{plan.missing.size} more: +{plan.outcome.points}{suffix}"
}
