// The cards that show a thing's properties, and what they mean.
import extra/tui { Run }
import ./aim { Aim }
import ./app { Request }
import ./descent { Descent }
import ./ink { Card, Line, run }
import ./journal { EntryId }
import ./play { Play }
import ./reader
import ./traits { Brittleness, Clarity, Heat, Mind, Property, Traits, Volatility, Weight }
import ./words
import ./world { Id }

table weight_means(weight: Weight) -> Str {
  :weightless => "floats over chasms; can't lift, push or hurt"
  :light      => "easy to throw; floats, and floods sweep it off"
  :hefty      => "hits with force 2; can be pushed by the stout"
  :stout      => "hits with force 3; lifts light things"
  :heavy      => "hits with force 4; breaks ice underfoot"
  :massive    => "hits with force 5; slow; breaks wooden bridges"
}

table heat_means(heat: Heat) -> Str {
  :freezing      => "freezes water beside it; a step more brittle to blows"
  :cold or :mild => "harmless"
  :hot           => "heats itself and whatever it strikes"
  :blazing       => "heats itself and everything beside it"
}

table brittleness_means(brittleness: Brittleness) -> Str {
  :tough   => "no blow hurts it; bears any weight"
  :sturdy  => "hurt by force 4 and up; bears all but the massive"
  :soft    => "hurt by force 2 and up; bears up to stout"
  :brittle => "blows do triple harm; bears up to stout"
  :fragile => "any blow shatters it, even its own; bears nothing"
}

table volatility_means(volatility: Volatility) -> Str {
  :fireproof => "heat does nothing to it"
  :tender    => "hurt by heat and by freezing"
  :meltable  => "heat melts it; the heavier, the bigger the flood"
  :flammable => "heat sets it blazing until it burns up"
  :explosive => "explodes if it's heated or broken"
}

table clarity_means(clarity: Clarity) -> Str {
  :opaque => "seen from afar; as a wall, it blocks sight"
  :clear  => "only noticed close up; as a wall, it's a window"
}

table mind_means(mind: Mind) -> Str {
  :mindless => "stays where it's put"
  :guarding => "stays put, and strikes you if you come beside it"
  :hunting  => "chases you once it has seen you"
  :yours    => "this is the body that you move"
}

fn meaning(traits: Traits, property: Property) -> Text {
  match property {
    :weight => weight_means(traits.weight)
    :heat => heat_means(traits.heat)
    :brittleness => brittleness_means(traits.brittleness)
    :volatility => volatility_means(traits.volatility)
    :clarity => clarity_means(traits.clarity)
    :mind => mind_means(traits.mind)
  }
}

// Describes what the cursor is on.
pub fn under_cursor(game: Play, cursor: Aim) -> Card {
  tile = game.world.tiles[cursor.cell.index()]
  id = cursor.thing(game) else {
    if tile.depths == :pool {
      return Card {
        title: "a deep pool",
        lines: [[run("Light things float, and heavier ones sink. Frost makes it ice.")]],
      }
    }

    return Card { title: "a chasm", lines: [[run("Anything with weight falls in, and is lost.")]] }
  }

  thing = game.world.things[id]
  var title = "{title_of(game, id)}, health {thing.health}"
  if tile.wet_by is not none { title.add(", wet") }
  if not game.is_in_sight(Int(id)) { title.add(", out of sight") }
  lines: List<Line> = Property.all.map(property => [
    run(property.name.pad_end(12), ink.faint),
    value(game, id, property, 11),
    run(meaning(thing.traits, property)),
  ])
  Card { title, lines }
}

// Sets two things side by side, with the key that swaps each property.
pub fn comparison(game: Play, a: Id, b: Id) -> Card {
  var lines: List<Line> = [
    [run("{"".pad_end(16)}{title_of(game, a).pad_end(26)}{title_of(game, b)}", ink.strong)],
  ]
  for property in Property.all {
    is_alike = game.world.traits(a).word(property) == game.world.traits(b).word(property)
    var line: Line = [
      run("{property.name.first_bytes(1)}  ", ink.magic),
      run(property.name.pad_end(13)),
      value(game, a, property, 14),
      run((if is_alike { " = " } else { "<->" }).pad_end(12)),
      value(game, b, property, 14),
    ]
    if is_alike {
      for edit part in line { part.style = ink.faint }
    }

    lines.push(line)
  }

  Card { title: "Swap which property?", lines }
}

// Shows the start of the chain of causes behind the player's death.
pub fn death(game: Play, entry: EntryId, width: Size) -> Card {
  log = game.world.journal
  Card {
    title: "You are dead. This is why",
    lines: log.explain(entry).flat_map(link => reader.rows_of(log, link, width)),
  }
}

pub table question(request: Request) -> Str {
  :risky_step(_) => "That won't hold you up, and you'd fall. Step there anyway?"
  :restart       => "Start this floor over, with everything back as you found it?"
  :new_game      => "Give up this game, and start a new one from the top?"
  :show_way      => "Watch one way through this floor? You'll come back to where you are."
}

pub fn stale_save(fresh: Descent) -> Card {
  Card {
    title: "Your save can't be resumed",
    lines: [
      [run("It's for dungeon {fresh.seed}, floor {fresh.depth}.", ink.warning)],
      [run("It's damaged, or from another version of the game.")],
      [],
      [run("Press y to start that floor over, and keep your score.")],
      [run("Any other key quits, and leaves the save as it is.")],
    ],
  }
}

pub fn ending(game: Descent) -> Card {
  tally = game.tally
  Card {
    title: "Daylight",
    lines: [
      [run("The last stair climbs and climbs, and lets you out on a hillside at dawn.")],
      [run("The Sunstone that no army could lift is sitting in the palm of your hand.")],
      [run("Far below, the dungeon is still settling from what you did to it.")],
      [],
      [run("You have won, in dungeon {game.seed}.", ink.warning)],
      [
        run(
          "{tally.actions.with_noun("move", "moves")} and {tally.castings.with_noun("casting", "castings")}"
        ),
      ],
      [
        run(
          "{tally.take_backs.with_noun("take-back", "take-backs")}, {tally.deaths.with_noun("death", "deaths")}, {tally.restarts.with_noun("restart", "restarts")} and {tally.peeks.with_noun("peek", "peeks")} at the way"
        ),
      ],
    ],
  }
}

// A value that the thing didn't start with stands out.
fn value(game: Play, id: Id, property: Property, width: Size) -> Run {
  style = if game.world.has_changed(id, property) { ink.magic } else { ink.strong }
  run(game.world.traits(id).word(property).pad_end(width), style)
}

fn title_of(game: Play, id: Id) -> Text {
  thing = game.world.things[id]
  if id == game.you and id != game.explorer {
    "you, in the {thing.kind.title}"
  } else {
    words.name(thing)
  }
}
