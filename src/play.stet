// One floor being played: the player's actions, and the turns that they take.
import ./blame
import ./blows
import ./bodies
import ./grid { Cell, Direction }
import ./heat
import ./journal { EntryId }
import ./laws
import ./minds
import ./sight
import ./spell
import ./traits { Property }
import ./water
import ./world { Id, World, follows_from, is_accounted_for, keeps_properties }

// A swap names its things by their positions in `World.things`.
pub type Action = step(Direction) | wait | throw(Cell) | swap(Property, Int, Int)

pub table Refusal | message: Str {
  over            | "This floor is over."
  held_fast       | "This body is held fast. It can only wait or cast."
  edge            | "The world ends there."
  futile          | "It's too heavy for you to move, and too strong for you to break."
  no_room         | "There's no room to push it, and it's too strong for you to break."
  empty_handed    | "You have nothing to throw. Walk into something light to pick it up."
  too_heavy       | "What you're holding is too heavy for you to lift, so you can't throw it."
  out_of_sight    | "That isn't in sight."
  at_yourself     | "Choose somewhere else to throw it."
  no_castings     | "You have no castings left. u takes back a move, and R starts the floor over."
  same_thing      | "The spell needs two different things."
  no_difference   | "They're already alike in that."
}

pub type Outcome = playing | dead(EntryId) | through

pub type Play {
  pub readonly world: World,
  pub readonly explorer: Id,
  pub readonly you: Id,  // the thing that has the player's mind
  pub readonly castings: Size,
  pub readonly prize: Id?,  // what has to be carried to the stairs, if anything
}

pub fn Play.new(take world: World, explorer: Id, castings: Size, prize: Id? = none) -> Play {
  Play { world, explorer, you: explorer, castings, prize }
}

// Makes the game quicker to play, at the cost of some of its log's causes.
pub fn Play.rehearse(edit self) { @world.is_rehearsal = true }

// A mind can't outlive its own body, and the stairs only take the two together.
pub fn Play.outcome(self) -> Outcome {
  // The player is dead just when their own body, or the one that they've borrowed, has ended.
  spec own = @world.things[@explorer]
  spec borrowed = @world.things[@you]
  claim (result is :dead(_))
    == (borrowed.history.ended_by is not none or own.history.ended_by is not none)

  // Nobody gets through from off the stairs, or leaves their mind or the prize behind.
  claim if result == :through {
    own.place is :standing(cell)
      and @world.ground_at(cell) is some(ground)
      and @world.things[ground].kind == :stairs
  }

  claim if result == :through { @you == @explorer }
  claim if result == :through and @prize is some(prize) { own.holding == prize }

  ended_by = @world.things[@you].history.ended_by else @world.things[@explorer].history.ended_by
  if ended_by is some(entry) { return :dead(entry) }

  cell = @world.standing_cell(@explorer) else return :playing
  is_on_stairs = @world.ground_at(cell) is some(ground) and @world.things[ground].kind == :stairs
  has_prize = @prize is none or @world.things[@explorer].holding == @prize
  if is_on_stairs and has_prize and @you == @explorer { :through } else { :playing }
}

pub fn Play.is_in_sight(self, thing: Int) -> Bool {
  0 <= thing < @world.things.size and sight.can_see_thing(@world, @you, Id.at(@world.things, thing))
}

// Returns whether a step would take the player to a cell that can't hold them up.
pub fn Play.would_fall(self, direction: Direction) -> Bool {
  if @refusal(:step(direction)) is not none { return false }
  to = @world.last_cell(@you).step(direction)
  move = bodies.move_into(@world, @you, to, direction)
  move is not some(:strike(_)) and not blows.is_supported(@world, @you, to)
}

pub fn Play.refusal_to_throw(self) -> Refusal? {
  if @world.standing_cell(@you) is none { return :held_fast }
  if @world.things[@you].holding is none { return :empty_handed }
  if bodies.too_heavy_load(@world, @you) is not none { :too_heavy } else { none }
}

pub fn Play.refusal_to_cast(self) -> Refusal? {
  if @castings == 0 { :no_castings } else { none }
}

pub fn Play.refusal(self, action: Action) -> Refusal? {
  if @outcome() != :playing { return :over }
  match action {
    :wait => none
    :step(direction) => {
      from = @world.standing_cell(@you) else return :held_fast
      move = bodies.move_into(@world, @you, from.step(direction), direction) else return :edge
      :strike(other) = move else return none
      if not bodies.is_futile(@world, @you, move) { return none }
      if laws.can_push(@world.traits(@you), @world.traits(other)) { :no_room } else { :futile }
    }
    :throw(target) => {
      if @refusal_to_throw() is some(reason) { return reason }
      from = @world.last_cell(@you)
      if target == from { return :at_yourself }
      if target.is_inside() and sight.can_see(@world, from, target) { none } else { :out_of_sight }
    }
    :swap(property, a, b) => {
      if @refusal_to_cast() is some(reason) { return reason }
      if not @is_in_sight(a) or not @is_in_sight(b) { return :out_of_sight }
      if a == b { return :same_thing }
      is_alike = @world.things[a].traits.word(property) == @world.things[b].traits.word(property)
      if is_alike { :no_difference } else { none }
    }
  }
}

// Takes the player's turn, and then everything else's.
pub fn Play.act(edit self, action: Action) {
  claim fails == ((old self).refusal(action) is not none)
  claim if fails { identical(self, old self) }

  // A swap costs one casting, and nothing else costs or gives any.
  claim if succeeds {
    @castings == old @castings - if action is :swap(_, _, _) { 1 } else { 0 }
  }

  claim if succeeds and action is :swap(_, a, b) {
    old @castings > 0 and (old self).is_in_sight(a) and (old self).is_in_sight(b)
  }

  // A swap trades the chosen property between the chosen things, and does nothing else by itself.
  claim spell.take_effect.calls.size == if succeeds and action is :swap(_, _, _) { 1 } else { 0 }
  claim before spell.take_effect(now, _, _) {
    action is :swap(property, a, b) and spell.is_just_traded(now, old @world, property, a, b)
  }

  // When the turn is over the trade still stands, unless fire or water has changed a heat since.
  claim if succeeds and action is :swap(property, a, b) {
    every at in 0..(old @world).things.size {
      keeps_properties(
        @world.things[at].traits,
        spell.traded((old @world).things, property, a, b, at),
        @world.journal.entries.size > (old @world).journal.entries.size + 1,
      )
    }
  }

  // No other action trades anything.
  claim if action is not :swap(_, _, _) { follows_from(@world, old @world) }

  // Nothing is hurt or lost without a line in the log.
  claim @world.things.size >= (old @world).things.size
  claim every at, was in (old @world).things {
    is_accounted_for(
      @world.things[at],
      was,
      (old @world).journal.entries.size,
      @world.journal.entries.size,
    )
  }

  if @refusal(action) is some(reason) { fail reason }
  @world.flashes.clear()
  match action {
    :wait => {}
    :step(direction) => bodies.step(edit @world, @you, direction, [blame.borrowing(@world, @you)])
    :throw(target) => bodies.throw(edit @world, @you, target)
    :swap(property, first, second) => {
      (a, b) = (Id.at(@world.things, first), Id.at(@world.things, second))
      @castings -= 1
      spell.cast(edit @world, property, a, b)
      spell.take_effect(edit @world, a, b)
      if property == :mind and (@you == a or @you == b) {
        @you = if @you == a { b } else { a }
      }
    }
  }

  if @outcome() == :playing { pass_turn(edit @world, @you) }
  if @outcome() == :playing and laws.is_slow(@world.traits(@you)) { pass_turn(edit @world, @you) }
}

fn pass_turn(edit world: World, you: Id) {
  claim follows_from(world, old world)

  minds.take_turns(edit world, you)
  heat.spread(edit world)
  water.flow(edit world)
  bodies.bear_loads(edit world)
  world.turn += 1
}
