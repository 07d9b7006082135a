// The pages of help. Each fits a terminal of 80 by 24.
import extra/tui { Style }
import ./ink { Card, Line, run }
import ./kinds { Kind }
import ./looks

pub table Page | title: Str {
  welcome      | "The Property Swapper's Dungeon"
  keys         | "Keys"
  laws         | "The laws, which are the same for everything"
  legend       | "The map"
}

const welcome = """
  Eight floors down lies the Sunstone, which is too heavy to lift and too
  hot to hold. You (@) mean to carry it out. Find the stairs (>) on each.

  You know one spell. It swaps one property between any two things in sight:
  weight, heat, brittleness, volatility, clarity or mind. Walls and floors
  are things, and so are you.

    Trade brittleness between a bottle and an iron golem, then throw a rock.
    Give a boulder's weight to a troll on a wooden bridge.
    Move a brazier's heat into an ice wall.

  Each floor gives you a few castings, and can be crossed with those and
  with what's lying there. Press i to inspect things, and c to cast.
  What you're holding comes down the stairs with you, just as it is, unless
  no way through the next floor can be found with it. Then it stays behind.
  """

const keys = """
  arrows, h j k l   Move. Walk into a thing to lift, push or strike it.
  . or Space        Wait a turn.
  c                 Cast: choose a thing, another, and then the property.
  t                 Throw what you're holding.
  i                 Inspect anything on the floor. It takes no time.
  m                 Read the log. Enter on any line shows why it happened.
  u                 Take back a move, even one that killed you. In the log,
                    go back to before the move that wrote the selected line.
  U                 Put back a move that you took back.

  With the cursor:  Tab jumps to the next thing, and the arrows go anywhere.
                    / reaches what's held or underfoot, and @ is you.

  R                 Start this floor over.
  W                 Watch one way through this floor.
  N                 Start a new game.
  q                 Quit. The game is saved as you play.
  """

const laws = """
  Weights run weightless, light, hefty, stout, heavy, massive: 0 to 5.
  A body pushes what's lighter, and lifts what's two steps lighter.
  A load that gets too heavy is dropped. With no room, it can't be thrown, and
  it strikes whoever holds it at the end of each turn, knocking nothing back.

  A blow's force is its dealer's weight, plus 2 if it was thrown. Brittleness
  decides the harm. A force 2 above a thing's weight also knocks it back.
  Ground gives way under more weight than its brittleness can bear.

  Blazing things heat all that's beside them. Volatility decides whether that
  hurts, melts, ignites or explodes it. A blast reaches two cells.
  Water quenches heat and sweeps light things along. Frost turns it to ice.

  Swap your mind and you move another body. If either body is destroyed you
  die, and the stairs only take you in your own.
  """

pub fn card(page: Page) -> Card {
  lines = match page {
    :welcome => paragraphs(welcome)
    :keys => paragraphs(keys)
    :laws => paragraphs(laws)
    :legend => legend()
  }

  Card { title: "{page.title} ({Int(page) + 1}/{Page.all.size})", lines }
}

fn paragraphs(text: Str) -> List<Line> { text.lines().map(line => [run(line)]) }

fn legend() -> List<Line> {
  entries = Kind.all.map(kind => (kind.glyph, Text(kind.title), looks.color_of(kind)))
    + [(':', "chasm", 97), ('≈', "deep pool", 33), ('~', "puddle", 117)]
  var lines = List<Line>()
  for row in entries.chunks(4) {
    lines.push(row.flat_map(((glyph, title, color)) => [
      run("{glyph} ", Style { color: :numbered(color), bold: true }),
      run(title.pad_end(16)),
    ]))
  }

  lines + paragraphs("""

    A monster is underlined, and turns crimson once it has noticed you.
    Red is blazing, and bright blue is freezing. A ' marks a changed thing.
    What's out of sight is dim, and the spell can't reach it.
    """)
}
