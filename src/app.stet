// The state of the interface, and what each key does to it.
import extra/tui { Key }
import ./grid { Direction }
import ./play { Play }
import ./sketch

pub data App { play: Play, has_quit: Bool = false }

pub fn App.new() -> App {
  room = sketch.world_from("#######\n#@....#\n#.....#\n#######")
  explorer = room.body_at(grid.Cell { x: 1, y: 1 }) else panic("the room has an explorer")
  App { play: Play.new(room, explorer, 0) }
}

table direction_of(key: Key) -> Direction? {
  :up or :char('k')    => :north
  :right or :char('l') => :east
  :down or :char('j')  => :south
  :left or :char('h')  => :west
  else                 => none
}

pub fn App.press(edit self, key: Key) {
  if key == :char('q') { @has_quit = true }
  direction = direction_of(key) else return
  @play.act(:step(direction)) catch _ {}
}
