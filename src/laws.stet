// The laws of the dungeon. Each one decides an outcome from properties alone. This module can't see
// what kind of thing has them, so no law can make an exception for a monster, a wall or the player.
import ./traits { Brittleness, Heat, Mind, Traits, Volatility, Weight }

// How hard something is hit. A blow by hand has the force of its dealer's weight, from 0 to 5.
pub type Force = Int where 0 <= it <= 7

// What a blow does to whatever deals it.
pub const recoil: Force = 1

pub fn can_lift(lifter: Traits, load: Traits) -> Bool { load.weight.rank <= lifter.weight.rank - 2 }

pub fn can_push(pusher: Traits, load: Traits) -> Bool { load.weight.rank < pusher.weight.rank }

// A slow thing acts only on every second turn.
pub fn is_slow(thing: Traits) -> Bool { thing.weight == :massive }

pub fn is_resting(thing: Traits, turn: Size) -> Bool { is_slow(thing) and turn % 2 == 1 }

pub fn force_by_hand(dealer: Traits) -> Force { dealer.weight.rank }

pub fn force_when_thrown(missile: Traits) -> Force {
  if missile.weight == :weightless { 0 } else { missile.weight.rank + 2 }
}

// How a blow is dealt. A thing that's been knocked back hits what's in its way as if by hand.
pub type Manner = by_hand | thrown | rebound | blast(Force)

pub fn force_of(manner: Manner, dealer: Traits) -> Force {
  match manner {
    :by_hand => force_by_hand(dealer)
    :thrown => force_when_thrown(dealer)
    :rebound => min(force_by_hand(dealer), recoil)
    :blast(force) => force
  }
}

// Returns how many cells a force sends a thing.
pub fn knock_distance(target: Traits, force: Force) -> Int {
  if is_knocked_back(target, force) { force - target.weight.rank - 1 } else { 0 }
}

pub fn is_knocked_back(target: Traits, force: Force) -> Bool { force >= target.weight.rank + 2 }

// Being freezing makes a thing one step more brittle.
pub table effective_brittleness(brittleness: Brittleness, heat: Heat) -> Brittleness {
  :tough   | :freezing => :sturdy
  :sturdy  | :freezing => :soft
  :soft    | :freezing => :brittle
  :brittle | :freezing => :fragile
  _        | _         => brittleness
}

// Returns how much health a blow takes from a thing that has `health` left.
pub fn damage(target: Traits, force: Force, health: Size) -> Size {
  claim result <= health
  claim if force == 0 { result == 0 }
  claim if force > 0 and target.brittleness == :fragile { result == health }

  full = match effective_brittleness(target.brittleness, target.heat) {
    :tough => 0
    :sturdy => if force > 3 { force } else { 0 }
    :soft => if force > recoil { force } else { 0 }
    :brittle => force * 3
    :fragile => if force > 0 { health } else { 0 }
  }

  min(full, health)
}

// Making a thing more brittle, or hitting it harder, never protects it.
pub proof fn harder_never_hurts_less(
  target: Traits,
  other: Brittleness,
  a: Force,
  b: Force,
  health: Size,
) {
  claim if a <= b { damage(target, a, health) <= damage(target, b, health) }
  claim if Int(target.brittleness) <= Int(other) {
    damage(target, a, health) <= damage(Traits { ..target, brittleness: other }, a, health)
  }
}

pub table heaviest_load(ground: Brittleness) -> Weight {
  :tough            => :massive
  :sturdy           => :heavy
  :soft or :brittle => :stout
  :fragile          => :weightless
}

// Cold doesn't weaken ground, or no ice could be walked on.
pub fn bears(ground: Traits, load: Traits) -> Bool {
  claim if floats_in_air(load) { result }

  load.weight.rank <= heaviest_load(ground.brittleness).rank
}

pub fn floats_in_air(thing: Traits) -> Bool { thing.weight == :weightless }

pub fn floats_in_water(thing: Traits) -> Bool { thing.weight.rank <= Weight.light.rank }

pub fn is_swept(thing: Traits) -> Bool { floats_in_water(thing) and not floats_in_air(thing) }

// Something weightless hovers above the water.
pub fn is_quenched(thing: Traits) -> Bool {
  thing.heat is :hot | :blazing and not floats_in_air(thing)
}

// Returns what's felt in a thing's own cell and the four beside it.
pub table heat_nearby(heat: Heat) -> Heat? {
  :blazing => :hot
  else     => none
}

pub type Reaction = scorch(Size) | frostbite(Size) | melt | ignite | burn | explode

pub table reaction(volatility: Volatility, felt: Heat) -> Reaction? {
  :tender    | :freezing        => :frostbite(1)
  :tender    | :hot             => :scorch(2)
  :tender    | :blazing         => :scorch(4)
  :meltable  | :hot or :blazing => :melt
  :flammable | :hot or :blazing => :ignite
  :explosive | :hot or :blazing => :explode
  _          | _                => none
}

// Something that's already alight only burns by its own heat.
pub fn reaction_of(thing: Traits, felt: Heat, is_its_own: Bool) -> Reaction? {
  usual = reaction(thing.volatility, felt)
  if usual != :ignite or thing.heat != :blazing { return usual }
  if is_its_own { :burn } else { none }
}

// Returns how many cells a thing floods if it melts.
pub fn meltwater(thing: Traits) -> Size { thing.weight.rank * thing.weight.rank }

pub const burn_per_turn = 3

pub fn explodes_when_broken(thing: Traits) -> Bool { thing.volatility == :explosive }

pub const blast_radius = 2

pub fn blast_force(distance: Int) -> Force {
  if distance < blast_radius { 6 } else { 4 }
}

// Returns how near the player has to be for a mind to notice. Something clear is hard to spot.
pub fn notice_range(watcher: Traits, prey: Traits) -> Int {
  if watcher.mind == :guarding or prey.clarity == :clear { 1 } else { 7 }
}

// No law of blows, heat, water or weight can tell me from a monster, or either from an object.
pub proof fn minds_make_no_difference(
  thing: Traits,
  mind: Mind,
  other: Traits,
  force: Force,
  health: Size,
) {
  spec twin = Traits { ..thing, mind }
  claim damage(thing, force, health) == damage(twin, force, health)
  claim is_knocked_back(thing, force) == is_knocked_back(twin, force)
  claim knock_distance(thing, force) == knock_distance(twin, force)
  claim every manner: Manner { force_of(manner, thing) == force_of(manner, twin) }
  claim every is_its_own: Bool {
    reaction_of(thing, other.heat, is_its_own) == reaction_of(twin, other.heat, is_its_own)
  }

  claim can_lift(thing, other) == can_lift(twin, other)
    and can_lift(other, thing) == can_lift(other, twin)
  claim can_push(thing, other) == can_push(twin, other)
    and can_push(other, thing) == can_push(other, twin)
  claim bears(thing, other) == bears(twin, other) and bears(other, thing) == bears(other, twin)
  claim floats_in_air(thing) == floats_in_air(twin)
    and floats_in_water(thing) == floats_in_water(twin)
  claim is_swept(thing) == is_swept(twin) and is_quenched(thing) == is_quenched(twin)
  claim meltwater(thing) == meltwater(twin)
  claim explodes_when_broken(thing) == explodes_when_broken(twin)
  claim is_slow(thing) == is_slow(twin)
}
