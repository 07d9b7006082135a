// The cursor with which the player inspects, throws and chooses things for the spell.
import ./grid { Cell, Direction }
import ./play { Play }
import ./world { Id }

pub type Purpose = inspect | throw | first_thing | second_thing(Id)

// `layer` chooses among the things in the cell.
pub data Aim { purpose: Purpose, cell: Cell, layer: Size = 0 }

// Starts on the nearest thing that's likely to be wanted.
pub fn Aim.new(game: Play, purpose: Purpose) -> Aim {
  var aim = Aim { purpose, cell: game.world.last_cell(game.you) }
  if aim.candidates(game).first() is some(nearest) { aim.point_at(game, nearest) }
  aim
}

pub fn Aim.thing(self, game: Play) -> Id? { game.world.things_at(@cell).get(@layer) }

pub fn Aim.point_at(edit self, game: Play, id: Id) {
  @cell = game.world.cell(id) else return
  @layer = game.world.things_at(@cell).find(id) else panic("a thing is in its own cell")
}

pub fn Aim.move(edit self, direction: Direction) {
  if @cell.step(direction).is_inside() { (@cell, @layer) = (@cell.step(direction), 0) }
}

pub fn Aim.next_layer(edit self, game: Play) {
  @layer = if @layer + 1 < game.world.things_at(@cell).size { @layer + 1 } else { 0 }
}

// Jumps to the next thing in sight, or with `step: -1` to the one before.
pub fn Aim.cycle(edit self, game: Play, step: Int) {
  ids = @candidates(game)
  if ids.is_empty() { return }
  current = ids.find_where(id => id == @thing(game))
  @point_at(game, ids[current.map(at => (at + step).floor_mod(ids.size)) else 0])
}

// Plain walls and floors are left out, since there are so many. The cursor can still be moved onto
// them.
fn Aim.candidates(self, game: Play) -> List<Id> {
  here = game.world.last_cell(game.you)
  game.world
    .ids_where(_ => true)
    .filter(id => game.world.things[id].kind is not :wall | :flagstone or game.world.is_marked(id))
    .filter(id => game.is_in_sight(Int(id)) and @purpose != :second_thing(id))
    .filter(id => @purpose != :throw or game.world.cell(id) != here)
    .sorted_by(id => (Int(interest_of(game, id)), here.distance(game.world.last_cell(id))))
}

// The order in which the cursor visits things.
type Interest = obstacle | loose | with_you | underfoot

fn interest_of(game: Play, id: Id) -> Interest {
  thing = game.world.things[id]
  if thing.shape == :flat { return :underfoot }
  if game.world.cell(id) == game.world.cell(game.you) { return :with_you }
  if thing.shape == :block or thing.traits.mind != :mindless { :obstacle } else { :loose }
}
