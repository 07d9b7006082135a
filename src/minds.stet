// What monsters choose to do. A monster is anything with a guarding or a hunting mind.
import ./blows
import ./bodies
import ./grid { Cell, Direction }
import ./laws
import ./pursuit
import ./sight
import ./traits { Traits }
import ./words
import ./world { Chase, Id, World, follows_from }

// How many turns a hunter keeps looking after it has lost sight of the player.
pub const patience = 10

// What a monster that's after the player does this turn. `direction` is its step, if it takes one.
pub data Intent { chase: Chase, has_lost_you: Bool, route: List<Cell>, direction: Direction? }

pub fn take_turns(edit world: World, you: Id) {
  claim follows_from(world, old world)

  for id in world.ids_where(thing => thing.traits.is_monster()) { take_turn(edit world, id, you) }
}

// Noticing takes a whole turn, so the player is always warned before the first blow.
fn take_turn(edit world: World, id: Id, you: Id) {
  claim follows_from(world, old world)

  if look_out(edit world, id, you) { return }
  var intent = choose(world, id, you) else return
  pursuit.explain(world, id, you, edit intent)
  carry_out(edit world, id, intent)
}

// Returns whether a monster notices the player just now.
pub fn look_out(edit world: World, id: Id, you: Id) -> Bool {
  claim follows_from(world, old world)

  has_noticed = world.things[id].chase is none and can_act(world, id, you) and sees(world, id, you)
  if has_noticed { notice(edit world, id, you) }
  has_noticed
}

// Returns none if a monster isn't after the player, or has no turn just now.
pub fn choose(world: World, id: Id, you: Id) -> Intent? {
  if not can_act(world, id, you) { return none }
  var chase = (try world.things[id].chase).value
  (from, prey) = (world.last_cell(id), world.last_cell(you))
  if sees(world, id, you) { (chase.goal, chase.seen_at) = (prey, world.turn) }
  has_lost_you = chase.goal == from or world.turn - chase.seen_at > patience
  route = plan_route(world, world.traits(id), from, chase.goal)
  direction = choose_step(world, id, from, route, prey)
  Intent { chase, has_lost_you, route, direction }
}

pub fn carry_out(edit world: World, id: Id, take intent: Intent) {
  claim follows_from(world, old world)

  motives = intent.chase.motives
  world.things[id].chase = if intent.has_lost_you { none } else { Box.of(intent.chase) }
  if intent.direction is some(direction) { bodies.step(edit world, id, direction, motives) }
}

fn can_act(world: World, id: Id, you: Id) -> Bool {
  world.standing_cell(id) is not none
    and world.cell(you) is not none
    and not laws.is_resting(world.traits(id), world.turn)
}

fn sees(world: World, id: Id, you: Id) -> Bool {
  (from, prey) = (world.last_cell(id), world.last_cell(you))
  range = laws.notice_range(world.traits(id), world.traits(you))
  from.distance(prey) <= range and sight.can_see(world, from, prey)
}

fn notice(edit world: World, id: Id, you: Id) {
  clause = words.does_with(world.things[id], :mind, "notice you")
  distracted_by = world.things[id].history.distracted_by.take()
  causes =
    [distracted_by] + pursuit.sighting_causes(world, id, you) + pursuit.pace_causes(world, id)
  motive = world.log(clause, :plain, causes)
  chase = Chase {
    goal: world.last_cell(you),
    began_at: world.turn,
    seen_at: world.turn,
    motives: [motive],
  }

  world.things[id].chase = Box.of(chase)
}

// If there's no way around, a monster heads straight for the goal.
pub fn plan_route(world: World, walker: Traits, from: Cell, goal: Cell) -> List<Cell> {
  around = from.route(cell => cell == goal, cell => cell == goal or can_walk(world, walker, cell))
  around else from.toward(goal).map(direction => from.ray(direction, 1)) else []
}

// A monster won't step off an edge, but it trusts any ground to bear it. A hunter shoves or breaks
// what it can, and a guard only strikes the player.
fn choose_step(world: World, id: Id, from: Cell, route: [Cell], prey: Cell) -> Direction? {
  to = try route.first()
  if to != prey and world.traits(id).mind != :hunting { return none }
  direction = try from.toward(to)
  move = try bodies.move_into(world, id, to, direction)
  is_sensible = match move {
    :strike(other) =>
      world.traits(other).mind is :yours | :mindless and not bodies.is_futile(world, id, move)
    :walk | :lift(_) | :push(_) => blows.has_footing(world, id, to)
  }

  if is_sensible { direction } else { none }
}

// Other monsters don't count as obstacles, since they're likely to have moved on.
fn can_walk(world: World, walker: Traits, cell: Cell) -> Bool {
  if not world.tiles[cell.index()].is_footing_for(walker) { return false }
  other = world.body_at(cell) else return true
  world.traits(other).mind == :hunting
}
