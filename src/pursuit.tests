// What let a monster get to me. The numbered cases are the owner's.
import ./descent { Descent, Tally }
import ./player { Player }
import ./scenes { why_gone }

test "chains, case 4: my death leads back to the swap that let the killer in" {
  (seed, depth, keys, waits, opening) = each(
    (568, 3, "llllllllljc@lc@hhjcb", 30, "The boulder breaks apart."),
    (917, 2, "kkkkkllkkcjjjjjjjhjccb", 13, "The rat shatters."),
  )
  var player = Player.new(Descent.arrive(seed, depth, Tally {}))
  expect not player.press(keys + ".".repeat(waits - 1)).contains("You are dead")
  expect player.press(".").contains("You are dead")

  story = why_gone(player.app.descent.play.world, :explorer)
  expect story.any(line => line.ends_with(opening))
  expect story.any(line => line.contains("You swap brittleness"))
}
