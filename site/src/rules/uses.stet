// The ways to use a present. Both the grammar and the scoring go by this one table.
import ./words { Thing, Verb }

pub table is_way_to_use(verb: Verb, gift: Thing) -> Bool {
  :wear                             | :socks or :cardigan or :perfume => true
  :taste or :finish                 | :cake                           => true
  :read or :stop_reading or :finish | :poems                          => true
  :play                             | :bagpipes                       => true
  _                                 | _                               => false
}

// The verbs that are a way to use some present or other.
const verbs_of_use: List<Verb> =
  Verb.all.filter(verb => Thing.all.any(gift => is_way_to_use(verb, gift)))

// Whether it's a way to use another present but not this one, as with wearing the clown.
pub fn is_misuse(verb: Verb, thing: Thing) -> Bool {
  thing.role == :gift and verbs_of_use.has(verb) and not is_way_to_use(verb, thing)
}

// WHENEVER names a time at which a present is in use, whereas FINISH and STOP READING end a use.
// The verb needn't suit the present: WHENEVER I WEAR THE CLOWN is read, though it scores nothing.
pub fn can_follow_whenever(verb: Verb) -> Bool {
  verbs_of_use.has(verb) and verb is not (:finish | :stop_reading)
}
