// The state of the interface, and what each key does to it.
import extra/tui { Key }
import ./grid { Direction }
import ./sketch
import ./world { Id, World }

pub data App { world: World, explorer: Id, has_quit: Bool = false }

pub fn App.new() -> App {
  room = sketch.world_from("#######\n#@....#\n#.....#\n#######")
  explorer = room.body_at(grid.Cell { x: 1, y: 1 }) else panic("the room has an explorer")
  App { world: room, explorer }
}

table direction_of(key: Key) -> Direction? {
  :up or :char('k')    => :north
  :right or :char('l') => :east
  :down or :char('j')  => :south
  :left or :char('h')  => :west
  else                 => none
}

pub fn App.press(edit self, key: Key) {
  if key == :char('q') { @has_quit = true }
  direction = direction_of(key) else return
  from = @world.cell(@explorer) else return
  if @world.is_vacant(from.step(direction)) {
    @world.put(@explorer, :standing(from.step(direction)))
  }
}
