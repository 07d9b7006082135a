// Finds a way through a floor for an explorer who arrives with luggage, and may need a move or two
// to deal with that before the floor's plan will work.
import parallel
import ./grid { Cell, Direction }
import ./play { Action, Play }
import ./scout { Standard, Task }
import ./sight
import ./traits { Property }

// `usual` is the way for an explorer with empty hands. With no way the player would lose their
// luggage, so if none is fair, any that's survivable will do.
pub fn find(start: Play, plan: [Task], usual: [Action]) -> List<Action>? {
  search(start, plan, usual, :fair) else search(start, plan, usual, :survivable)
}

fn search(start: Play, plan: [Task], usual: [Action], standard: Standard) -> List<Action>? {
  if scout.follow(start, [], standard, opening: usual) is some(way) { return way }
  if scout.follow(start, plan, standard) is some(way) { return way }

  // There are thousands, and the player is waiting on the stairs.
  candidates = openings(start)
  first = try parallel.find_where(
    candidates,
    opening => scout.follow(start, plan, standard, opening) is not none,
  )
  scout.follow(start, plan, standard, candidates[first])
}

// Returns what to try before the plan, the shortest first.
fn openings(start: Play) -> List<List<Action>> {
  here = start.world.last_cell(start.you)
  farthest_first = grid.all_cells
    .filter(cell => sight.can_see(start.world, here, cell))
    .sorted_by(cell => -here.distance(cell))
  moves = remedies(start, farthest_first)
  var found = List<List<Action>>()
  for move in moves { found.push([move]) }

  // Trying every pair would take minutes.
  for first in remedies(start, farthest_first[..1]) {
    for second in moves { found.push([first, second]) }
  }

  found
}

// Returns the moves that may stop the luggage from doing harm: letting it drop, here or a step
// away, throwing it to one of the cells, or giving what's dangerous about it to something there. A
// wait and a throw take two turns, which leaves slow monsters in step with the plan.
fn remedies(game: Play, cells: [Cell]) -> List<Action> {
  luggage = game.world.things[game.you].holding else panic("the explorer holds something")
  var moves: List<Action> = [:wait]
  for direction in Direction.all { moves.push(:step(direction)) }
  for cell in cells { moves.push(:throw(cell)) }
  for other in cells.filter_map(cell => game.world.things_at(cell).first()) {
    for property in [Property.mind, :heat, :weight] {
      moves.push(:swap(property, Int(luggage), Int(other)))
    }
  }

  moves
}
