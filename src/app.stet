// The state of the interface, and what each key does to it.
import extra/tui { Key }
import ./aim { Aim, Purpose }
import ./descent { Descent }
import ./grid { Direction }
import ./help { Page }
import ./play { Action, Play, Refusal }
import ./reader { Reader }
import ./saves { Saved }
import ./traits { Property }
import ./world { Id }

pub type Mode =
  | exploring
  | aiming(Aim)
  | choosing_property(Id, Id)
  | reading(Reader)
  | confirming(Request)
  | watching(Showing)
  | helping(Page)

// What's only done once the player has said yes.
pub type Request = risky_step(Direction) | restart | new_game | show_way

// How the latest try at saving went. `done` has what was saved. A game is `displaced` if another
// save has taken the place of its own.
pub type Saving = not_yet | done(Saved) | failing | displaced

// The floor's way through being played on a copy of it. `done` counts its actions so far.
pub data Showing { play: Play, done: Size = 0, first_fresh: Size = 0 }

// How far Page Up and Page Down go.
const page_size = 10

// Only `descent` is saved, so whatever has to be on the screen when the player comes back goes
// there.
pub data App {
  descent: Descent,
  mode: Mode = :exploring,
  notice: Text = "",  // shown until the next key
  saving: Saving = :not_yet,
  is_displacement_news: Bool = false,  // also until the next key
}

pub fn App.new(take descent: Descent) -> App { App { descent } }

table direction_of(key: Key) -> Direction? {
  :up or :char('k')    => :north
  :right or :char('l') => :east
  :down or :char('j')  => :south
  :left or :char('h')  => :west
  else                 => none
}

// While this is false, main keeps trying to save.
pub fn App.is_saved(self) -> Bool { @saving == :done(Saved.new(@descent)) }

// Says why the game can't be saved, unless that's been said.
pub fn App.note_failure(edit self, reason: Str) {
  if @saving is not :failing {
    @clear_notice()
    @notice = reason
  }

  @saving = :failing
}

pub fn App.note_displacement(edit self) {
  if @saving is not :displaced { @is_displacement_news = true }
  @saving = :displaced
}

pub fn App.clear_notice(edit self) { (@notice, @is_displacement_news) = ("", false) }

// Quitting is up to main, since it depends on the save file.
pub fn App.is_quit_key(self, key: Key) -> Bool { @mode is :exploring and key == :char('q') }

pub fn App.press(edit self, key: Key, has_shift: Bool) {
  @clear_notice()
  match @mode {
    :exploring => @explore(key)
    :aiming(cursor) => @aim(cursor, key, has_shift)
    :choosing_property(a, b) => @choose_property(a, b, key)
    :reading(place) => @read_log(place, key)
    :confirming(request) => {
      @mode = :exploring
      if key == :char('y') { @grant(request) }
    }
    :watching(_) => @mode = :exploring
    :helping(page) => @turn_page(page, key)
  }
}

fn App.explore(edit self, key: Key) {
  outcome = @descent.play.outcome()
  if direction_of(key) is some(direction) { return @step(direction) }
  match key {
    :char('.') | :char(' ') => @act(:wait)
    :char('u') => @take_back(1)
    :char('U') => @put_back()
    :char('i') => @start_aiming(:inspect)
    :char('t') if outcome == :playing => @start_aiming(:throw)
    :char('c') if outcome == :playing => @start_aiming(:first_thing)
    :char('m') => @open_log()
    :char('?') => @mode = :helping(:welcome)
    :enter => if outcome is :dead(entry) { @mode = :reading(Reader.explaining(entry)) }
    :char('R') if outcome is :dead(_) => @grant(:restart)
    :char('R') if outcome == :playing => @mode = :confirming(:restart)
    :char('W') if outcome != :through => @mode = :confirming(:show_way)
    :char('N') => @mode = :confirming(:new_game)
    else => {}
  }
}

// The laws let the player walk off an edge, but a held-down key shouldn't be enough.
fn App.step(edit self, direction: Direction) {
  if @descent.play.would_fall(direction) {
    @mode = :confirming(:risky_step(direction))
  } else {
    @act(:step(direction))
  }
}

fn App.grant(edit self, request: Request) {
  match request {
    :risky_step(direction) => @act(:step(direction))
    :restart => @descent.restart_floor()
    :new_game => self = App.new(Descent.new(Random.below(descent.fresh_seeds)))
    :show_way => {
      @descent.count_peek()
      @mode = :watching(Showing { play: @descent.floor.start })
    }
  }
}

// Plays the next action of the way that's being shown. The player's own game isn't touched.
pub fn App.show_next(edit self) {
  if edit @mode is :watching(showing) and @descent.floor.way.get(showing.done) is some(action) {
    showing.first_fresh = showing.play.world.journal.entries.size
    showing.play.act(action) catch _ { panic("the way was checked when the floor was made") }
    showing.done += 1
  }
}

// Says straight away if there's nothing to throw or cast with, and not after a target is chosen.
fn App.start_aiming(edit self, purpose: Purpose) {
  game = @descent.play
  refusal = match purpose {
    :throw => game.refusal_to_throw()
    :first_thing | :second_thing(_) => game.refusal_to_cast()
    :inspect => none
  }

  if refusal is some(reason) {
    @notice = reason.message
  } else {
    @mode = :aiming(Aim.new(game, purpose))
  }
}

fn App.aim(edit self, take cursor: Aim, key: Key, has_shift: Bool) {
  game = @descent.play
  if direction_of(key) is some(direction) { cursor.move(direction) }
  match key {
    :tab => cursor.cycle(game, if has_shift { -1 } else { 1 })
    :char('/') => cursor.next_layer(game)
    :char('@') => cursor.point_at(game, game.you)
    :enter | :char(' ') | :char('c') | :char('t') | :char('i') => return @choose_target(cursor)
    :escape | :char('q') => {
      @mode = :exploring
      return
    }
    else => {}
  }

  @mode = :aiming(cursor)
}

fn App.choose_target(edit self, cursor: Aim) {
  match cursor.purpose {
    :inspect => @mode = :exploring
    :throw => @act(:throw(cursor.cell))
    :first_thing => if @thing_for_spell(cursor) is some(first) {
      @start_aiming(:second_thing(first))
    }
    :second_thing(first) => if @thing_for_spell(cursor) is some(second) {
      if first == second {
        @notice = Refusal.same_thing.message
      } else {
        @mode = :choosing_property(first, second)
      }
    }
  }
}

fn App.thing_for_spell(edit self, cursor: Aim) -> Id? {
  id = cursor.thing(@descent.play) else {
    @notice = "There's nothing there to swap with."
    return none
  }

  if @descent.play.is_in_sight(Int(id)) { return id }
  @notice = Refusal.out_of_sight.message
  none
}

fn App.choose_property(edit self, a: Id, b: Id, key: Key) {
  if key is :escape | :char('q') { @mode = :exploring }
  :char(letter) = key else return
  property = Property.all.first_where(property => property.name.starts_with("{letter}")) else return
  @act(:swap(property, Int(a), Int(b)))
}

fn App.turn_page(edit self, page: Page, key: Key) {
  step = match key {
    :char('?') | :char(' ') | :right | :char('l') => 1
    :left | :char('h') => -1
    else => {
      @mode = :exploring
      return
    }
  }

  @mode = :helping(Page.all[(Int(page) + step).floor_mod(Page.all.size)])
}

fn App.open_log(edit self) {
  log = @descent.play.world.journal
  if log.entries.is_empty() {
    @notice = "Nothing has happened on this floor yet."
  } else {
    @mode = :reading(Reader.at_end(log))
  }
}

fn App.read_log(edit self, take place: Reader, key: Key) {
  log = @descent.play.world.journal
  match key {
    :up | :char('k') => place.scroll(log, -1)
    :down | :char('j') => place.scroll(log, 1)
    :page_up => place.scroll(log, -page_size)
    :page_down => place.scroll(log, page_size)
    :enter | :right | :char('l') => place = Reader.explaining(place.entry(log))
    :left | :char('h') => place.widen(log)
    :char('u') => {
      if @descent.actions_since(place.entry(log)) is some(count) { return @take_back(count) }
      @notice = "That happened upstairs, and the stairs can't be taken back."
    }
    :escape | :char('q') | :char('m') => {
      @mode = :exploring
      return
    }
    else => {}
  }

  @mode = :reading(place)
}

fn App.act(edit self, action: Action) {
  claim if (old @descent).play.refusal(action) is not none { identical(@descent, old @descent) }

  depth = @descent.depth
  @descent.act(action) catch refusal {
    // Once the floor is over, the keys for what to do next are more use than a notice.
    if refusal != :over { @notice = refusal.message }
    return
  }

  @mode = :exploring
  if @descent.depth != depth { @notice = arrival_notice(@descent) }
}

pub fn arrival_notice(game: Descent) -> Text {
  luggage =
    game.luggage else return "You come down the stairs whole, empty-handed and wholly yourself."
  if game.play.world.things[game.play.you].holding is none {
    return "The {luggage.kind.title} stays behind, since no way through was found with it."
  }

  "You come down the stairs whole and wholly yourself, holding the {luggage.kind.title}."
}

fn App.take_back(edit self, count: Size) {
  @descent.take_back(count) catch limit {
    @notice = limit.message
    return
  }

  @mode = :exploring
  @notice = "Took back {count.with_noun("move", "moves")}."
}

fn App.put_back(edit self) {
  @descent.put_back() catch limit {
    @notice = limit.message
    return
  }

  @notice = "Put back 1 move."
}
