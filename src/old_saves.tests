// Real saves that earlier versions wrote, the oldest first. If one that should resume is refused, a
// change to the floors, the laws or a fingerprint has made players' saves unusable.
import json
import server/scenarios { write_file }
import ./descent { Descent, Tally }
import ./floors
import ./games { arrival, before_the_stairs, played, restored, rewound_game }
import ./luggage
import ./machine { press, quit, save_path, screen, start }
import ./main { on_a_machine }
import ./player { Player }
import ./saves { Saved }

test "the floors that saves depend on haven't changed" {
  var endings = List<(Int, Int, Int)>()
  for depth in 1..=floors.last_depth {
    saved = Saved.new(before_the_stairs(arrival(1, depth)))
    endings.push((saved.actions.size, saved.position.index(), saved.logged))
  }

  expect endings == [
    (93, 646, 22),
    (102, 557, 31),
    (109, 605, 77),
    (94, 114, 38),
    (104, 541, 64),
    (101, 144, 58),
    (125, 84, 81),
    (139, 126, 86),
  ]
}

test "real saves are accepted, from before there were fingerprints and since" {
  ending = each("}", `,"fingerprint":2235703916}`)
  text = `{"seed":1,"depth":1,"actions":[{"swap":["weight",1057,1077]}],`
    + `"tally":{"actions":1,"castings":1,"deaths":0,"restarts":0,"peeks":0},`
    + `"position":{"x":14,"y":14},"logged":1`
    + ending
  expect restored(text) is some(game) and game.play.world.traits(game.play.you).weight == :hefty
}

// I carry a brittle wall into its own niche, and make it massive again. That used to crush me, in
// as many lines of the log as it now takes to hurt me.
test "a save without a fingerprint isn't accepted if a load had no room to drop" {
  text = `{"seed":1,"depth":1,"actions":[{"step":"east"},{"step":"north"},{"step":"north"},`
    + `{"step":"north"},{"swap":["weight",596,1075]},{"swap":["brittleness",596,1078]},`
    + `{"step":"north"},{"swap":["weight",596,518]}],`
    + `"tally":{"actions":8,"castings":3,"deaths":1,"restarts":0,"peeks":0},`
    + `"position":{"x":15,"y":10},"logged":7}`
  crushed = json.decode<Saved>(text)
  expect crushed.restore() is none

  game = played(Descent.new(1), crushed.actions)
  expect (Saved.new(game).position, Saved.new(game).logged) == (crushed.position, crushed.logged)
  expect game.play.outcome() == :playing and Saved.new(game).restore() == game
}

// The version before take-backs wrote this, twelve moves into floor 7 of dungeon 42.
fn earlier_save() -> Text {
  `{"seed":42,"depth":7,"actions":[{"swap":["weight",1059,1058]},{"step":"south"}`
    + `,{"step":"west"}`.repeat(10)
    + `],"tally":{"actions":712,"castings":32,"deaths":2,"restarts":3,"peeks":4},`
    + `"position":{"x":11,"y":15},"logged":4,"fingerprint":673666041}`
}

test "a save from before take-backs can have its moves taken back, and damage to those gets the offer"
    with scenarios {
  on_a_machine(() => {
    write_file(save_path, earlier_save())
    first = start("", "7/8 The Warrens")
    press(first, "u".repeat(13), "no move to take back")
    press(first, "z", "arrows move")
    expect screen(first) == Player.new(arrival(42, 7)).screen()

    // A move is removed or can't be read, or the same happens to the whole list.
    (was, now) = each(
      (`{"step":"south"},`, ""),
      (`,{"step":"west"}]`, "]"),
      ("south", "sooth"),
      (`"undone":[`, `"undone":7,"other":[`),
      (`"undone"`, `"undine"`),
    )

    write_file(save_path, quit(first).replace(was, now))
    second = start("", "It's for dungeon 42, floor 7.")
    press(second, "yU", "no move to put back")
    expect json.decode<Saved>(quit(second)).tally
      == Tally { actions: 712, castings: 32, deaths: 2, restarts: 3, peeks: 4, take_backs: 12 }
  })
}

test "a save from before take-backs can't have moves to put back" {
  saved = Saved { ..Saved.new(Descent.new(42)), moves_fingerprint: none }
  expect saved.restore() is not none
  expect Saved { ..saved, undone: [:wait] }.restore() is none
}

test "a real save with moves to put back is accepted" {
  text = `{"seed":42,"depth":1,"actions":[{"step":"west"}],`
    + `"undone":[{"swap":["heat",1061,1058]},{"step":"east"},{"step":"west"}],`
    + `"tally":{"actions":4,"castings":1,"deaths":0,"restarts":0,"peeks":0,"take_backs":1},`
    + `"position":{"x":36,"y":14},"logged":0,"fingerprint":3002552106,"moves_fingerprint":358217251}`
  expect restored(text) == rewound_game()
}

// The version before anything was carried wrote this, three waits after crossing floor 2.
test "a save from before luggage resumes empty-handed, and stays so" with scenarios {
  on_a_machine(() => {
    text = `{"seed":42,"depth":3,"actions":["wait","wait","wait"],"undone":[],`
      + `"tally":{"actions":101,"castings":3,"deaths":0,"restarts":0,"peeks":0,"take_backs":0},`
      + `"position":{"x":17,"y":14},"logged":0,"fingerprint":3078364354,`
      + `"moves_fingerprint":3108409767}`
    write_file(save_path, text)
    game = start("", "3/8 The Cisterns")
    press(game, "t", "nothing to throw")
    press(game, "Ry", "arrows move")
    press(game, "t", "nothing to throw")
    expect json.decode<Saved>(quit(game)).tally.restarts == 1
  })
}

// One wait into floor 5 of dungeon 42, with a light boulder from floor 4.
pub fn save_with_luggage() -> Text {
  `{"seed":42,"depth":5,"carried":{"kind":"boulder","traits":{"weight":"light","heat":"mild",`
    + `"brittleness":"tough","volatility":"fireproof","clarity":"opaque","mind":"mindless"},`
    + `"health":30,"changed":["weight"]},"actions":["wait"],"undone":[],`
    + `"tally":{"actions":115,"castings":4,"deaths":0,"restarts":0,"peeks":0,"take_backs":0},`
    + `"position":{"x":6,"y":2},"logged":0,"fingerprint":960732238,"moves_fingerprint":149506849}`
}

test "a real save with luggage is accepted" {
  expect restored(save_with_luggage()) is some(game) and luggage.pack(game.play)?.kind == :boulder
}

// The version whose log said nothing of upstairs wrote this, after two scorches from the boulder.
test "a real save with changed luggage is accepted, though its log now has more lines" {
  text = `{"seed":4,"depth":8,"carried":{"kind":"boulder","traits":{"weight":"light",`
    + `"heat":"blazing","brittleness":"tough","volatility":"fireproof","clarity":"opaque",`
    + `"mind":"mindless"},"health":30,"changed":["weight","heat"]},"actions":["wait","wait"],`
    + `"undone":["wait"],"tally":{"actions":101,"castings":6,"deaths":0,"restarts":0,"peeks":0,`
    + `"take_backs":1},"position":{"x":34,"y":2},"logged":2,"fingerprint":1965885535,`
    + `"moves_fingerprint":2244989749}`
  expect restored(text) is some(game) and game.play.world.journal.entries.size == 4
}
