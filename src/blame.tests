// Checks the log's causes against what would have happened without them.
import random { Rng }
import ./crowds { any_action, crowded_room, divided_room }
import ./grid { Cell }
import ./play { Action, Play }
import ./scenes {
  altered, at, bare, cast, go, holding, leads_back, log_of, scene, swap_of, the, why, why_after,
  why_gone, with_added,
}
import ./traits { Heat, Traits }
import ./world { Place }

const rooms_per_seed = 8

fn events(game: Play, first: EntryId) -> List<(Size, Text)> {
  game.world.journal.entries[first..].map(entry => (entry.turn, bare(entry.text)))
}

fn positions(game: Play) -> List<(Place, Cell?, Size)> {
  game.world.things.map(thing => (thing.place, thing.history.ended_at, thing.health))
}

// Returns where each monster means to go, and by what way if it's stuck.
fn plans(game: Play) -> List<(Cell, List<Cell>?)?> {
  game.world.things.map(thing => thing.chase.map(chase => (chase.goal, chase.stall?.route)))
}

// Returns the explanation of a line, if it fails to lead back to `start`.
fn stray_chain(game: Play, entry: EntryId, start: EntryId) -> List<Text>? {
  if leads_back(game.world, entry, start) { none } else { why_after(game.world, entry, start) }
}

// One game in which a swap was cast, and another in which the player waited instead. Both went on
// from `start` by the same `moves`. `before` is the first of them, as it was before the latest
// action.
data Fork {
  start: Play,
  casting: Action,
  moves: List<Action> = [],
  swap: EntryId,
  before: Play,
  real: Play,
  without: Play,
}

fn Fork.new(start: Play, casting: Action) -> Fork {
  swap = start.world.journal.entries.size
  var fork = Fork { start, casting, swap, before: start, real: start, without: start }
  fork.real.act(casting) catch _ { panic("it was refused") }
  fork.without.act(:wait) catch _ { panic("waiting was refused") }
  fork
}

// Takes an action in both games, unless either would refuse it.
fn Fork.act(edit self, action: Action) {
  if @real.refusal(action) is not none or @without.refusal(action) is not none { return }
  @moves.push(action)
  @before = @real
  @real.act(action) catch _ { panic("it was refused") }
  @without.act(action) catch _ { panic("it was refused") }
}

// Gives two things names that nothing else has, so that the log can't mistake them for others.
fn singled_out(game: Play, a: Int, b: Int) -> Play {
  altered(game, (edit world) => {
    for edit thing in world.things {
      if thing.kind is :statue | :sunstone { thing.kind = :boulder }
    }

    (world.things[a].kind, world.things[b].kind) = (:statue, :sunstone)
  })
}

// Plays at random. After each swap, the next actions are tried both with it and without it. `check`
// is given the two games after each, until they first differ in what happened.
fn compare_swaps(edit rng: Rng, check: fn(Fork)) {
  var game = crowded_room(edit rng)
  for _ in 0..crowds.turns {
    if game.outcome() != :playing { return }
    action = any_action(game, edit rng)
    earlier = game
    game.act(action) catch _ { continue }
    :swap(_, a, b) = action else continue
    if game.you != earlier.you { continue }

    var fork = Fork.new(singled_out(earlier, a, b), action)
    for _ in 0..8 {
      check(fork)
      if not fork.is_alike() or fork.real.outcome() != :playing { break }
      fork.act(if rng.chance(0.2) { :wait } else { crowds.any_move(edit rng) })
    }
  }
}

// An action that took two turns could hide a monster's going two ways to the same cell.
fn Fork.is_alike(self) -> Bool {
  events(@real, @swap + 1) == events(@without, @swap)
    and positions(@real) == positions(@without)
    and plans(@real) == plans(@without)
    and @real.world.turn == @without.world.turn <= @before.world.turn + 1
}

// A swap of heat and catching fire may each have been enough for a line, and then the log names the
// earlier (see NOTES.md). The game without the swap has shown that the fire was enough. This
// returns whether the swap was too: with no fire, the line has to come with the swap, and not
// without it.
fn Fork.is_enough_without_the_fire(self, entry: EntryId) -> Bool {
  :swap(:heat, a, b) = @casting else return false
  line = events(@real, entry)[0]
  [a, b].any(thing => {
    if @start.world.things[thing].traits.volatility != :flammable { return false }
    fireproofed =
      altered(@start, (edit world) => { world.things[thing].traits.volatility = :fireproof })
    var unlit = Fork.new(fireproofed, @casting)
    for move in @moves { unlit.act(move) }
    events(unlit.real, @swap).count(event => event == line)
      > events(unlit.without, @swap).count(event => event == line)
  })
}

// Returns the chain of each line that names the swap, though all has gone just as it would without.
fn Fork.needless_blame(self) -> List<List<Text>> {
  if not @is_alike() { return [] }

  // A line doesn't say how far a thing was knocked, and a second move in the same turn can hide the
  // difference. So that has a test of its own.
  log = @real.world.journal
  log.effects(@swap)
    .filter(entry => not log.entries[entry].text.contains("knocked back"))
    .filter(entry => not @is_enough_without_the_fire(entry))
    .map(entry => why(@real.world, entry))
}

// A few seeds in 100,000 fail through no fault of the log: either of two other changes would have
// been enough, or two monsters of one name have traded lines.
test "a swap is never blamed while everything would have happened without it" (seed: Int) {
  set_time_limit(120s)
  expect_no_needless_blame(seed)
}

fn expect_no_needless_blame(seed: Int) {
  var rng = random.new(seed)
  for _ in 0..rooms_per_seed {
    compare_swaps(edit rng, fork => { expect fork.needless_blame() == [] })
  }
}

// Returns whether the swap kept something from moving, which may have left it in harm's way.
fn Fork.has_held_back_a_move(self) -> Bool {
  (before, real, without) = (@before.world, @real.world, @without.world)
  real.turn != without.turn or before.ids_where(_ => true).any(id => {
    usual = without.last_cell(id)
    (is_brisk(without.traits(id)) and not is_brisk(real.traits(id)))
      or (usual != before.last_cell(id) and usual != real.last_cell(id))
  })
}

fn is_brisk(thing: Traits) -> Bool { thing.mind == :hunting and thing.weight != :massive }

// Returns the first line that's only there because of the swap, if that's beyond doubt: it's a blow
// that does another amount of harm, or the swap has only added to what happened.
fn Fork.first_difference(self) -> EntryId? {
  (real, without) = (events(@real, @swap + 1), events(@without, @swap))
  at = try List.filled_by(real.size, i => without.get(i) == real[i]).find(false)
  entry = @swap + 1 + at
  if @has_held_back_a_move() { return none }

  is_same_blow = without.get(at) is some(usual)
    and usual.1 != real[at].1
    and attack_in(usual.1) == attack_in(real[at].1)

  // A line that only came sooner would have come anyway.
  var later = copy @without
  for _ in 0..2 {
    later.act(:wait) catch _ {}
  }

  is_new = not events(later, @swap).any(event => event.1 == real[at].1)
  is_addition = is_new
    and without.all(
      event => real.count(other => other == event) >= without.count(other => other == event)
    )

  // A swap that only steers a monster that's already on the move isn't named (see NOTES.md).
  log = @real.world.journal.entries
  is_by_monster = log[entry].causes.any(cause => log[cause].text.ends_with("notices you."))
  if is_same_blow or (is_addition and not is_by_monster) { entry } else { none }
}

fn attack_in(line: Str) -> Str { line.cut_text(" for ").0.trim_suffix(" harmlessly.") }

// About one seed in 100,000 fails, when a monster that was only steered uncovers a puddle or the
// like.
test "the first thing that goes differently after a swap leads back to it" (seed: Int) {
  set_time_limit(120s)
  expect_first_differences_lead_back(seed)
}

test "a swap isn't blamed for what a monster was going to do anyway" {
  expect_no_needless_blame(each(7274599, 2162727, -1559, 3054, 3903))
}

test "a thing that's made hot, catches fire and is quenched may name either change" {
  expect_no_needless_blame(234881025)
}

test "a bale that I set alight burns because of my throw, and not because I'd chilled it" {
  var game = scene(",@/.\"")
  go(edit game, "e")
  cast(edit game, :heat, :hay, :ice_lump)
  game.act(:throw(at(4)))
  burn = log_of(game.world).find("The hay bale (flammable) burns for 3.") else panic("it didn't")
  expect why(game.world, burn) == [
    "The hay bale (flammable) burns for 3.",
    ">The torch (hot) ignites the hay bale (flammable).",
    ">>The torch (light) hits the hay bale (soft) for 3.",
    ">>>You throw the torch (light).",
  ]
}

// Ways for a hay bale to catch fire, and what follows. In `moves`, t throws my torch at the bale, e
// strikes it and a dot waits.
table Kindling  | lane: Str   | moves: Str | is_wet: Bool {
  by_my_torch   | "*.@.\""    | "t.."      | false
  by_a_brazier  | "*.@.\"&"   | ".."       | false
  by_a_blast    | "*.@H\"k&"  | ".."       | false
  and_spreads   | "*.@.\"-;k" | "t.."      | false
  and_is_struck | "*..@\"#"   | "tte"      | false
  and_is_doused | "*.@.\"&"   | ".."       | true
}

// Begins with a swap of heat between the bale and a rock.
fn kindle(kindling: Kindling, had: Heat, given: Heat, check: fn(Fork)) {
  start = altered(holding(scene(kindling.lane, castings: 1), :torch), (edit world) => {
    (bale, rock) = (the(world, :hay), the(world, :rock))
    (world.things[bale].traits.heat, world.things[rock].traits.heat) = (had, given)
    world.things[bale].health = 30
    if kindling.is_wet {
      world.tiles[at(4).index()].wet_by = world.log("it rains", :plain, [])
    }
  })

  var fork = Fork.new(start, swap_of(start, :heat, :hay, :rock))
  check(fork)
  for move in kindling.moves.chars {
    fork.act(match move {
      't' => :throw(at(4))
      'e' => :step(:east)
      else => :wait
    })

    check(fork)
  }
}

test "a swap isn't blamed for what a fire did, whichever heats it traded" {
  kindling = each(Kindling.all)
  var has_burned_alike = false
  for had in Heat.all {
    for given in Heat.all.filter(given => given != had) {
      kindle(kindling, had, given, fork => {
        expect fork.needless_blame() == []
        has_burned = log_of(fork.real.world).any(line => line.contains("burns for"))
        if has_burned and fork.is_alike() { has_burned_alike = true }
      })
    }
  }

  expect has_burned_alike
}

test "a swap of heat is named beside a fire if either would have been enough" {
  (kindling, had, given, line) = each(
    (Kindling.and_is_doused, Heat.mild, Heat.hot, "The water quenches the hay bale (blazing)."),
    (
      Kindling.and_is_struck,
      Heat.freezing,
      Heat.mild,
      "You (stout) hit the hay bale (soft) for 3.",
    ),
  )
  var is_excused = false
  kindle(kindling, had, given, fork => {
    entry = log_of(fork.real.world).find(line) else return
    expect fork.real.world.journal.entries[entry].causes.has(fork.swap)
    is_excused = fork.is_enough_without_the_fire(entry)
  })

  expect is_excused
}

test "a swap that only brings a blast to bear, or makes a monster quicker, is named" {
  expect_first_differences_lead_back(each(6, 1060, 1725))
}

test "a swap that lets a monster out of a flood's way is named by what's swept into its place" {
  expect_first_differences_lead_back(-26124)
}

fn expect_first_differences_lead_back(seed: Int) {
  var rng = random.new(seed)
  for _ in 0..rooms_per_seed {
    compare_swaps(edit rng, fork => {
      entry = fork.first_difference() else return
      expect stray_chain(fork.real, entry, fork.swap) == none
    })
  }
}

test "a fall isn't blamed on a weight that would have fallen anyway" {
  var game = scene("u@:")
  cast(edit game, :weight, :explorer, :urn)
  go(edit game, "e")
  expect why_gone(game.world, :explorer)
    == ["You (hefty) fall into the chasm.", ">You step off the edge."]
}

test "a swap is blamed for a knock only if it changed how far that went" {
  (lane, is_blamed) = each(("*.uG@...", true), ("*.uG@#..", false))
  var game = scene(lane)
  cast(edit game, :weight, :explorer, :urn)
  go(edit game, "..")
  knock = log_of(game.world).find("You (hefty) are knocked back.") else panic("there was none")
  expect game.world.journal.entries[knock].causes.has(0) == is_blamed
}

test "my blow isn't blamed on the mind of a thing that I'd have struck anyway" {
  var game = altered(scene("G..@S"), (edit world) => {
    world.things[the(world, :statue)].traits.brittleness = :soft
  })

  cast(edit game, :mind, :golem, :statue)
  go(edit game, "e")
  blow = log_of(game.world).find_where(line => line.starts_with("You (stout) hit"))
    else panic("there was none")
  expect why(game.world, blow) == ["You (stout) hit the statue (soft) for 3."]
}

test "of two swaps, the one that made the difference is named" {
  var game = scene("u*@o:")
  cast(edit game, :weight, :balloon, :rock)
  cast(edit game, :weight, :balloon, :urn)
  go(edit game, "e")
  expect why_gone(game.world, :balloon) == [
    "The balloon (hefty) falls into the chasm.",
    ">You swap weight between the balloon (weightless) and the rock (light).",
    ">You push the balloon (hefty).",
    ">>You swap weight between the balloon (light) and the clay urn (hefty).",
  ]
}

test "a death in my own body isn't blamed on having borrowed another" {
  var game = scene("S@:")
  cast(edit game, :mind, :explorer, :statue)
  cast(edit game, :mind, :explorer, :statue)
  go(edit game, "e")
  expect why_gone(game.world, :explorer)
    == ["You (stout) fall into the chasm.", ">You step off the edge."]
}

// This outlasts any monster's patience.
const quiet_turns = 14

// Waits until nothing has happened or moved for a long time. Returns false if that never comes.
fn come_to_rest(edit game: Play) -> Bool {
  var quiet = 0
  for _ in 0..4 * quiet_turns {
    (logged, places) = (game.world.journal.entries.size, positions(game))
    game.act(:wait) catch _ { return false }
    is_quiet = game.world.journal.entries.size == logged
      and positions(game) == places
      and game.world.floods.is_empty()
    quiet = if is_quiet { quiet + 1 } else { 0 }
    if quiet == quiet_turns { return true }
  }

  false
}

// Left alone, nothing would happen in a room that's at rest. So whatever does is the player's
// doing, and this needs no opinion of its own about causes.
test "in a room at rest, all that follows a swap or a throw leads back to it" (seed: Int) {
  set_time_limit(120s)
  expect first_stray_chain(seed) == none
}

// A search of thousands of seeds found these.
test "a monster that's freed or roused in a roundabout way leads back to what did it" {
  set_time_limit(120s)
  expect first_stray_chain(
    each(34, 50, 269, 464, 678, 1673, 3594, 14303, 31755, 84530, 88306, 316556)
  ) == none
}

fn first_stray_chain(seed: Int) -> List<Text>? {
  var rng = random.new(seed)
  for _ in 0..rooms_per_seed {
    var game = divided_room(edit rng)
    if not come_to_rest(edit game) { continue }
    for _ in 0..crowds.turns {
      action = any_action(game, edit rng)
      start = game.world.journal.entries.size
      var after = game
      after.act(action) catch _ { continue }
      is_at_rest = come_to_rest(edit after)
      for entry in start..after.world.journal.entries.size {
        if action is not :step(_) and stray_chain(after, entry, start) is some(chain) {
          return chain
        }
      }

      if is_at_rest { game = after }
    }
  }

  none
}

test "a property that's moved twice is followed through both swaps" {
  var game = scene("&.*.@...%")
  cast(edit game, :heat, :brazier, :rock)
  cast(edit game, :heat, :rock, :ice_wall)
  expect why_gone(game.world, :ice_wall) == [
    "Being blazing melts the ice wall (meltable).",
    ">You swap heat between the rock (blazing) and the ice wall (cold).",
    ">>You swap heat between the brazier (blazing) and the rock (mild).",
  ]
}

test "what I do in a borrowed body leads back to borrowing it" {
  var game = scene("@.Su")
  cast(edit game, :mind, :explorer, :statue)
  go(edit game, "e")
  expect why(game.world, 1) == [
    "You pick up the clay urn (hefty).",
    ">You swap mind between you (yours) and the statue (mindless).",
  ]
}

test "a troll that sinks through new ice leads back to the swap that froze it" {
  var game = with_added(scene("A.@.~.T\n::::~::"), :driftwood, :standing(at(4, 1)))
  go(edit game, "...")
  cast(edit game, :heat, :crystal, :driftwood)
  go(edit game, ".")
  expect why_gone(game.world, :troll) == [
    "The troll (heavy) sinks in the pool.",
    ">The sheet of ice (brittle) gives way under the troll (heavy).",
    ">>The driftwood (freezing) freezes the pool.",
    ">>>You swap heat between the frost crystal (freezing) and the driftwood (mild).",
    ">>The troll steps onto the sheet of ice.",
    ">>>The troll (hunting) notices you.",
  ]
}

fn why_noticed(game: Play) -> List<Text> {
  why(
    game.world,
    log_of(game.world).find_where(line => line.ends_with("notices you.")) else panic("nothing did"),
  )
}

test "being seen through a wall leads back to the swap that made it clear" {
  var game = scene(".!@.#.g")
  cast(edit game, :clarity, :bottle, :wall)
  expect why_noticed(game) == [
    "The goblin (hunting) notices you.",
    ">You swap clarity between the bottle (clear) and the stone wall (opaque).",
  ]
}

test "being seen through a doorway leads back to the fire that took the door" {
  var game = scene("&.@.+.g")
  cast(edit game, :heat, :brazier, :door)
  go(edit game, "..")
  expect why_noticed(game)[1] == ">The oak door burns up."
  expect why_noticed(game).any(line => line.contains("You swap heat"))
}

test "a window isn't blamed if the monster would have seen me anyway" {
  var game = scene("!@#.\n...g")
  cast(edit game, :clarity, :bottle, :wall)
  expect why_noticed(game) == ["The goblin (hunting) notices you."]

  // Ice never hid me, so its melting is no cause when I come within range.
  game = scene("&.@.%.....g")
  cast(edit game, :heat, :brazier, :ice_wall)
  go(edit game, "e")
  expect why_noticed(game) == ["The goblin (hunting) notices you."]
}

test "a goblin that crosses my ice to hit me leads back to the swap" {
  var game = with_added(scene("A*.@~.g\n::::~::"), :driftwood, :standing(at(4, 1)))
  go(edit game, "...")
  cast(edit game, :heat, :crystal, :driftwood)
  go(edit game, "..")
  expect why(game.world, game.world.journal.entries.size - 1) == [
    "The goblin (hefty) hits you (soft) for 2.",
    ">The goblin (hunting) notices you.",
    ">The driftwood (freezing) freezes the pool.",
    ">>You swap heat between the frost crystal (freezing) and the driftwood (mild).",
  ]
}
