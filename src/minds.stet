// What monsters choose to do. A monster is anything with a guarding or a hunting mind.
import ./blows
import ./bodies
import ./grid { Cell, Direction }
import ./laws
import ./clearings
import ./pursuit
import ./sight
import ./traits { Traits }
import ./words
import ./world { Chase, Id, World, follows_from }

// How many turns a hunter keeps looking after it has lost sight of the player.
pub const patience = 10

pub fn take_turns(edit world: World, you: Id) {
  claim follows_from(world, old world)

  for id in world.ids_where(thing => thing.traits.mind is :guarding | :hunting) {
    is_resting = laws.is_resting(world.traits(id), world.turn)
    if not is_resting and not world.is_gone(you) { take_turn(edit world, id, you) }
  }
}

// Noticing takes a whole turn, so the player is always warned before the first blow.
fn take_turn(edit world: World, id: Id, you: Id) {
  claim follows_from(world, old world)

  from = world.standing_cell(id) else return
  prey = world.cell(you) else return
  earlier = world.things[id].chase?.value else {
    if sees(world, id, you, from, prey) { notice(edit world, id, you) }
    return
  }

  intent = pursue(world, id, you, from, prey, earlier)
  (route, direction) = (intent.route, intent.direction)
  var chase = intent.chase
  for cause in pursuit.causes(world, id, you, route, direction, chase) {
    chase.motives.push_unique(cause)
  }

  if direction is not none and route[0] != prey {
    clearings.weigh(world, id, you, route, edit chase)
  }

  chase.stall = if direction is none { pursuit.stall(world, id, chase.goal, route) } else { none }
  motives = chase.motives
  world.things[id].chase = if intent.has_lost_you { none } else { Box.of(chase) }
  if direction is some(way) { bodies.step(edit world, id, way, motives) }
}

pub fn sees(world: World, id: Id, you: Id, from: Cell, prey: Cell) -> Bool {
  range = laws.notice_range(world.traits(id), world.traits(you))
  from.distance(prey) <= range and sight.can_see(world, from, prey)
}

// What a monster that's after the player does this turn. `direction` is its step, if it takes one.
pub data Intent { chase: Chase, has_lost_you: Bool, route: List<Cell>, direction: Direction? }

pub fn pursue(world: World, id: Id, you: Id, from: Cell, prey: Cell, take chase: Chase) -> Intent {
  if sees(world, id, you, from, prey) { (chase.goal, chase.seen_at) = (prey, world.turn) }
  has_lost_you = chase.goal == from or world.turn - chase.seen_at > patience
  route = plan_route(world, world.traits(id), from, chase.goal)
  Intent { chase, has_lost_you, route, direction: choose_step(world, id, from, route, prey) }
}

pub fn notice(edit world: World, id: Id, you: Id) {
  clause = words.does_with(world.things[id], :mind, "notice you")
  distracted_by = world.things[id].history.distracted_by.take()
  causes =
    [distracted_by] + pursuit.sighting_causes(world, id, you) + pursuit.pace_causes(world, id)
  motive = world.log(clause, :plain, causes)
  chase = Chase {
    goal: world.last_cell(you),
    began_at: world.turn,
    seen_at: world.turn,
    motives: [motive],
  }

  world.things[id].chase = Box.of(chase)
}

// If there's no way around, a monster heads straight for the goal.
pub fn plan_route(world: World, walker: Traits, from: Cell, goal: Cell) -> List<Cell> {
  around = from.route(cell => cell == goal, cell => cell == goal or can_walk(world, walker, cell))
  around else from.toward(goal).map(direction => from.ray(direction, 1)) else []
}

// A monster won't step off an edge, but it trusts any ground to bear it. A hunter shoves or breaks
// what it can, and a guard only strikes the player.
fn choose_step(world: World, id: Id, from: Cell, route: [Cell], prey: Cell) -> Direction? {
  to = try route.first()
  if to != prey and world.traits(id).mind != :hunting { return none }
  direction = try from.toward(to)
  move = try bodies.move_into(world, id, to, direction)
  is_sensible = match move {
    :strike(other) =>
      world.traits(other).mind is :yours | :mindless and not bodies.is_futile(world, id, move)
    :walk | :lift(_) | :push(_) => blows.has_footing(world, id, to)
  }

  if is_sensible { direction } else { none }
}

// Other monsters don't count as obstacles, since they're likely to have moved on.
fn can_walk(world: World, walker: Traits, cell: Cell) -> Bool {
  if not world.tiles[cell.index()].is_footing_for(walker) { return false }
  other = world.body_at(cell) else return true
  world.traits(other).mind == :hunting
}
