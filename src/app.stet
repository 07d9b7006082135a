// The state of the interface, and what each key does to it.
import extra/tui { Key }
import ./descent { Descent }
import ./grid { Direction }
import ./play { Action }

pub data App {
  descent: Descent,
  notice: Text = "",      // shown until the next key
  first_fresh: Size = 0,  // the first log entry of the latest action
  has_quit: Bool = false,
}

pub fn App.new(take descent: Descent) -> App { App { descent } }

table direction_of(key: Key) -> Direction? {
  :up or :char('k')    => :north
  :right or :char('l') => :east
  :down or :char('j')  => :south
  :left or :char('h')  => :west
  else                 => none
}

pub fn App.press(edit self, key: Key) {
  @notice.clear()
  if direction_of(key) is some(direction) { return @act(:step(direction)) }
  match key {
    :char('.') | :char(' ') => @act(:wait)
    :char('q') => @has_quit = true
    else => {}
  }
}

fn App.act(edit self, action: Action) {
  (depth, logged) = (@descent.depth, @descent.play.world.journal.entries.size)
  @descent.act(action) catch refusal {
    @notice = refusal.message
    return
  }

  @first_fresh = if @descent.depth == depth { logged } else { 0 }
  if @descent.depth != depth {
    @notice = "You come down the stairs whole, empty-handed and wholly yourself."
  }
}
