// How the log speaks of things.
import ./traits { Property }
import ./world { Thing }

// Returns "you" or a name such as "the troll".
pub fn name(thing: Thing) -> Text {
  if thing.traits.mind == :yours { return "you" }
  if thing.kind == :explorer { "your body" } else { "the {thing.kind.title}" }
}

// Names a thing with the property that matters just now, as in "the troll (massive)".
pub fn name_with(thing: Thing, property: Property) -> Text {
  "{name(thing)} ({thing.traits.word(property)})"
}

// Makes a verb agree with a thing. The verb may have more words after it, as in "catch fire".
pub fn verb(thing: Thing, plain: Str) -> Text {
  if thing.traits.mind == :yours { return plain }
  third_person(plain)
}

pub fn third_person(plain: Str) -> Text {
  (first, rest) = plain.cut(' ')
  ending = if first.ends_with("ch") or first.ends_with("sh") { "es" } else { "s" }
  agreed = if first == "are" { "is" } else { "{first}{ending}" }
  if rest is some(more) { "{agreed} {more}" } else { agreed }
}

// Returns a clause such as "the troll falls".
pub fn does(thing: Thing, plain: Str) -> Text { "{name(thing)} {verb(thing, plain)}" }

// Returns a clause such as "the troll (massive) falls".
pub fn does_with(thing: Thing, property: Property, plain: Str) -> Text {
  "{name_with(thing, property)} {verb(thing, plain)}"
}

pub fn sentence(clause: Str) -> Text {
  first = clause.first_bytes(1)
  "{first.upper_ascii()}{clause[first.size..]}."
}
