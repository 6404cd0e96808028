// Every word that can be printed on a magnet.

// What a thing is to the aunt. A belonging is hers, and so she's proud of it.
pub type Role = writer | reader | bystander | gift | belonging

// Whatever a sentence can be about. `label` is what the page calls it when it speaks to the player.
pub table Thing | role: Role | label: Str     | is_plural: Bool {
  me            | :writer    | "you"          | true
  aunt          | :reader    | "your aunt"    | false
  everyone      | :bystander | "everyone"     | false
  dog           | :bystander | "the dog"      | false
  moths         | :bystander | "the moths"    | true
  vicar         | :bystander | "the vicar"    | false
  hat           | :belonging | "her hat"      | false
  singing       | :belonging | "her singing"  | false
  socks         | :gift      | "the socks"    | true
  cake          | :gift      | "the cake"     | false
  clown         | :gift      | "the clown"    | false
  cardigan      | :gift      | "the cardigan" | false
  perfume       | :gift      | "the perfume"  | false
  poems         | :gift      | "the poems"    | true
  bagpipes      | :gift      | "the bagpipes" | true
}

pub fn Thing.is_alive(self) -> Bool { @role is :writer | :reader | :bystander }

// Whether the aunt takes a remark about it personally.
pub fn Thing.is_dear(self) -> Bool { @role is :reader | :gift | :belonging }

// Whether its noun can name a sort of thing, with no THE, as in THEY ARE WARM SOCKS.
pub fn Thing.names_a_sort(self) -> Bool {
  self is :socks | :cake | :perfume | :poems | :bagpipes | :singing
}

// A respect in which a thing can be better or worse, or just more or less.
pub type Quality =
  | looks
  | warmth
  | comfort
  | taste
  | freshness
  | scent
  | wit
  | sound
  | kindness
  | joy
  | oddness
  | strength
  | shock

// `sign` says which end of the quality's scale the word points to.
pub table Adjective | quality: Quality | sign: Sign {
  lovely            | :looks           | 1
  elegant           | :looks           | 1
  hideous           | :looks           | -1
  warm              | :warmth          | 1
  soft              | :comfort         | 1
  itchy             | :comfort         | -1
  delicious         | :taste           | 1
  fresh             | :freshness       | 1
  stale             | :freshness       | -1
  fragrant          | :scent           | 1
  brilliant         | :wit             | 1
  dull              | :wit             | -1
  tuneful           | :sound           | 1
  kind              | :kindness        | 1
  delighted         | :joy             | 1
  striking          | :oddness         | 1
  powerful          | :strength        | 1
  overwhelmed       | :shock           | 1
}

pub type Sign = Int where it == 1 or it == -1

// `liking` is how much liking a verb of feeling asserts. It's 0 for a verb of doing.
pub table Verb | base: Str      | third_person: Str | participle: Str   | liking: Int {
  like         | "like"         | "likes"           | "liked"           | 1
  love         | "love"         | "loves"           | "loved"           | 2
  hate         | "hate"         | "hates"           | "hated"           | -2
  see          | "see"          | "sees"            | "seen"            | 0
  wear         | "wear"         | "wears"           | "worn"            | 0
  taste        | "taste"        | "tastes"          | "tasted"          | 0
  finish       | "finish"       | "finishes"        | "finished"        | 0
  play         | "play"         | "plays"           | "played"          | 0
  read         | "read"         | "reads"           | "read"            | 0
  stop_reading | "stop reading" | "stops reading"   | "stopped reading" | 0
  tire_of      | "tire of"      | "tires of"        | "tired of"        | 0
  keep         | "keep"         | "keeps"           | "kept"            | 0
  forget       | "forget"       | "forgets"         | "forgotten"       | 0
  think_of     | "think of"     | "thinks of"       | "thought of"      | 0
  notice       | "notice"       | "notices"         | "noticed"         | 0
  talk_about   | "talk about"   | "talks about"     | "talked about"    | 0
  praise       | "praise"       | "praises"         | "praised"         | 0
  thank        | "thank"        | "thanks"          | "thanked"         | 0
}

pub type Form = base | third_person | participle

pub fn Verb.is_feeling(self) -> Bool { @liking != 0 }

pub fn Verb.spelling(self, form: Form) -> Str {
  match form {
    :base => @base
    :third_person => @third_person
    :participle => @participle
  }
}

// No magnet is printed with a past tense, but most verbs spell theirs as they do their participle.
pub fn Verb.past(self) -> Str {
  match self {
    :see => "saw"
    :wear => "wore"
    :forget => "forgot"
    else => @participle
  }
}

// The small words that hold a sentence together.
pub type Particle =
  | i
  | you
  | it
  | they
  | them
  | everyone
  | nobody
  | the
  | your
  | such
  | am
  | is
  | are
  | have
  | has
  | do
  | does
  | will
  | cannot
  | not
  | never
  | often
  | always
  | quite
  | very
  | much
  | dearly
  | enough
  | as
  | more
  | than
  | and
  | for
  | whenever

pub type Word = particle(Particle) | noun(Thing) | adjective(Adjective) | verb(Verb, Form)

pub fn Word.text(self) -> Text {
  match self {
    :particle(particle) => particle.name.upper_ascii()
    :noun(thing) => thing.name.upper_ascii()
    :adjective(adjective) => adjective.name.upper_ascii()
    :verb(verb, form) => verb.spelling(form).upper_ascii()
  }
}

fn all_words() -> List<Word> {
  nouns = Thing.all.filter(thing => thing is not (:me | :aunt | :everyone))
  Particle.all.map(particle => Word.particle(particle))
    + nouns.map(thing => Word.noun(thing))
    + Adjective.all.map(adjective => Word.adjective(adjective))
    + Verb.all.flat_map(verb => Form.all.map(form => Word.verb(verb, form)))
}

const dictionary: Map<Text, Word> =
  Map.of(all_words(), word => (word.text().replace(" ", "_"), word))

// Turns text in the source, such as "I THINK_OF YOU", into words. It isn't for a player's input.
pub fn spell(text: Str) -> List<Word> {
  text.words().list().map(name => dictionary.get(name) else panic("no magnet says {name}"))
}

pub fn write_out(words: [Word]) -> Text { words.map(word => word.text()).join(" ") }
