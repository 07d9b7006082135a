// Fire, frost and explosions.
import ./blame
import ./blows { Blow }
import ./grid { Cell }
import ./journal { EntryId }
import ./laws { Reaction }
import ./sight
import ./traits { Heat, Traits }
import ./water
import ./words
import ./world { Id, World, follows_from }

pub type Source = itself | nearby(Id) | touch(Id) | blast

// Returns whether a thing is hot or cold enough to act on anything.
pub fn is_active(thing: Traits) -> Bool { thing.heat is :freezing | :hot | :blazing }

// Lets each hot or freezing thing act on its surroundings and then on itself. Whatever catches fire
// now only spreads it next turn, so a fire moves a cell at a time.
pub fn spread(edit world: World) {
  claim follows_from(world, old world)

  active = world.ids_where(thing => is_active(thing.traits)).map(id => (id, world.traits(id).heat))
  for (id, heat) in active {
    if world.traits(id).heat != heat { continue }
    if laws.heat_nearby(heat) is not none and world.cell(id) is some(center) {
      for cell in center.with_neighbors() {
        for other in world.things_at(cell) {
          if other != id and not world.is_gone(id) { expose(edit world, other, :nearby(id), none) }
        }
      }
    }

    expose(edit world, id, :itself, none)
  }
}

fn reaction_to(source: Source, giver: Traits, taker: Traits) -> Reaction? {
  felt: Heat = match source {
    :itself | :touch(_) => giver.heat
    :nearby(_) => try laws.heat_nearby(giver.heat)
    :blast => :hot
  }

  laws.reaction_of(taker, felt, source == :itself)
}

// Applies heat or cold to a thing. `contact` is what brought it about just now, such as a blow.
pub fn expose(edit world: World, id: Id, source: Source, contact: EntryId?) {
  claim follows_from(world, old world)

  if world.is_gone(id) { return }
  giver = if source is :nearby(other) | :touch(other) { other } else { id }
  reaction = reaction_to(source, world.traits(giver), world.traits(id)) else return

  var causes =
    [contact] + blame.changes_between(world, giver, id, (a, b) => reaction_to(source, a, b))
  if source != :itself {
    causes.append(blame.presence(world, giver) + blame.presence(world, id))
  }

  match reaction {
    :scorch(amount) => {
      _ = blows.wound(
        edit world,
        id,
        amount,
        acts_on(world, source, "scorch", id),
        "burn up",
        causes,
      )
    }
    :frostbite(amount) => {
      _ = blows.wound(edit world, id, amount, acts_on(world, source, "chill", id), "freeze", causes)
    }
    :melt => water.melt(edit world, id, acts_on(world, source, "melt", id), causes)
    :explode => {
      entry = world.log(acts_on(world, source, "set off", id), :harm, causes)
      explode(edit world, id, [entry])
    }
    :ignite => {
      entry = world.log(acts_on(world, source, "ignite", id), :harm, causes)
      world.set_heat(id, :blazing, entry)
    }
    :burn => {
      clause = words.does_with(world.things[id], :volatility, "burn")
      _ = blows.wound(edit world, id, laws.burn_per_turn, clause, "burn up", causes)
    }
  }
}

// Returns a clause such as "the brazier (blazing) melts the ice wall (meltable)".
fn acts_on(world: World, source: Source, verb: Str, id: Id) -> Text {
  target = words.name_with(world.things[id], :volatility)
  match source {
    :itself => "being {world.traits(id).heat.name} {words.third_person(verb)} {target}"
    :nearby(other) | :touch(other) => "{words.does_with(world.things[other], :heat, verb)} {target}"
    :blast => "the blast {words.third_person(verb)} {target}"
  }
}

pub fn explode(edit world: World, id: Id, causes: [EntryId?]) {
  claim follows_from(world, old world)

  center = world.cell(id) else return
  clause = words.does_with(world.things[id], :volatility, "explode")
  entry = blows.destroy(edit world, id, clause, causes + blame.presence(world, id))

  // The outermost go first, so that those further in have somewhere to be thrown.
  var victims = List<(Id, Cell)>()
  for cell in blast_area(world, center).sorted_by(cell => -center.distance(cell)) {
    world.flashes[cell] = :blast
    for victim in world.things_at(cell) { victims.push((victim, cell)) }
  }

  for (victim, cell) in victims {
    if world.is_gone(victim) { continue }
    force = laws.blast_force(center.distance(cell))
    if blows.is_affected(world, victim, world.traits(victim), force) {
      changes =
        blame.changes_to(world, victim, thing => blows.is_affected(world, victim, thing, force))
      blow = Blow { dealer: id, manner: :blast(force) }
      _ = blows.hit(
        edit world,
        victim,
        blow,
        center.toward(cell),
        "the blast hits",
        [entry] + changes,
      )
    }

    expose(edit world, victim, :blast, entry)
  }
}

fn blast_area(world: World, center: Cell) -> List<Cell> {
  grid.all_cells.filter(
    cell => center.distance(cell) <= laws.blast_radius
      and sight.open_line(center, cell, between => sight.is_block(world, between)) is not none
  )
}
