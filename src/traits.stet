// The six properties that every thing has, and the trade that the spell makes.

pub table Weight | rank: Int {
  weightless     | 0
  light          | 1
  hefty          | 2
  stout          | 3
  heavy          | 4
  massive        | 5
}

pub type Heat = freezing | cold | mild | hot | blazing

// The cases run from the least brittle to the most.
pub type Brittleness = tough | sturdy | soft | brittle | fragile

// What heat does to a thing.
pub type Volatility = fireproof | tender | meltable | flammable | explosive

pub type Clarity = opaque | clear

// The player is whichever thing has the mind `yours`.
pub type Mind = mindless | guarding | hunting | yours

pub type Property = weight | heat | brittleness | volatility | clarity | mind

pub data Traits {
  weight: Weight,
  heat: Heat,
  brittleness: Brittleness,
  volatility: Volatility,
  clarity: Clarity,
  mind: Mind,
}

pub fn Traits.is_monster(self) -> Bool { @mind is :guarding | :hunting }

// Returns the word for one property's value, such as "massive".
pub fn Traits.word(self, property: Property) -> Str {
  match property {
    :weight => @weight.name
    :heat => @heat.name
    :brittleness => @brittleness.name
    :volatility => @volatility.name
    :clarity => @clarity.name
    :mind => @mind.name
  }
}

pub spec fn agree_on(property: Property, a: Traits, b: Traits) -> Bool {
  match property {
    :weight => a.weight == b.weight
    :heat => a.heat == b.heat
    :brittleness => a.brittleness == b.brittleness
    :volatility => a.volatility == b.volatility
    :clarity => a.clarity == b.clarity
    :mind => a.mind == b.mind
  }
}

pub fn trade(property: Property, edit a: Traits, edit b: Traits) {
  // Each gets the other's value of that property, and keeps its own value of the rest.
  claim agree_on(property, a, old b) and agree_on(property, b, old a)
  claim every other: Property {
    other == property or (agree_on(other, a, old a) and agree_on(other, b, old b))
  }

  // The player's mind is never lost or doubled.
  claim [a.mind, b.mind].count(mind => mind == :yours)
    == [old a.mind, old b.mind].count(mind => mind == :yours)

  match property {
    :weight => swap(edit a.weight, edit b.weight)
    :heat => swap(edit a.heat, edit b.heat)
    :brittleness => swap(edit a.brittleness, edit b.brittleness)
    :volatility => swap(edit a.volatility, edit b.volatility)
    :clarity => swap(edit a.clarity, edit b.clarity)
    :mind => swap(edit a.mind, edit b.mind)
  }
}

test "a trade moves one word, and a second trade undoes it" (
  property: Property,
  a: Traits,
  b: Traits,
) {
  var first = a, second = b
  trade(property, edit first, edit second)
  for other in Property.all {
    expect first.word(other) == if other == property { b.word(other) } else { a.word(other) }
  }

  trade(property, edit first, edit second)
  expect first == a and second == b
}
