// Steps through a line of words, and reads its nouns and adjectives. grammar.stet does the rest.
import ./sentence { Degree, Description, Qualifier }
import ./unreadable { Limit, Need, Unreadable }
import ./words { Adjective, Particle, Thing, Word }

pub type Reader {
  words: [Word],
  pub readonly gift: Thing,
  pub readonly at: Size = 0,
  pub readonly asides: List<Description> = [],
  construction: Construction? = none,
}

// IT, THEY and THEM all stand for the gift.
pub fn Reader.new(words: [Word], gift: Thing) -> Reader { Reader { words, gift } }

pub fn Reader.peek(self) -> Word? { @words.get(@at) }

pub fn Reader.sees(self, particle: Particle) -> Bool { @peek() == Word.particle(particle) }

pub fn Reader.sees_comparison(self) -> Bool { @sees(:more) or @sees(:as) }

pub fn Reader.advance(edit self) { @at += 1 }

pub fn Reader.eat(edit self, particle: Particle) -> ignorable Bool {
  if not @sees(particle) { return false }
  @advance()
  true
}

pub fn Reader.eat_noun(edit self, thing: Thing) -> ignorable Bool {
  if @peek() != Word.noun(thing) { return false }
  @advance()
  true
}

pub fn Reader.insist_on(edit self, particle: Particle, need: Need) {
  if not @eat(particle) { fail @stuck(need) }
}

pub fn Reader.stuck(self, need: Need) -> Unreadable { Unreadable { at: @at, cause: :need(need) } }

pub fn Reader.refusal(self, limit: Limit) -> Unreadable {
  Unreadable { at: @at, cause: :limit(limit) }
}

// A sentence has one of these at most. The grammar has no place for a second, apart from the pairs
// that `begin` refuses.
pub type Construction = whenever | thank | comparison | list

// Notes that the next word begins a construction. WHENEVER can't go with any of the others, in
// either order, and it's the later of the two that doesn't fit. A list has an AND, so `parse_line`
// gives the player a reason of its own for that pair.
pub fn Reader.begin(edit self, next: Construction) {
  match (@construction, next) {
    (some(:whenever), :thank) | (some(:thank), :whenever) => fail @refusal(:whenever_with_thank)
    (some(:whenever), :comparison) | (some(:comparison), :whenever) =>
      fail @refusal(:whenever_with_comparison)
    (some(:whenever), :list) | (some(:list), :whenever) => fail @stuck(:full_stop)
    else => @construction = next
  }
}

pub fn Reader.has_begun(self, construction: Construction) -> Bool { @construction == construction }

// Which form a verb takes: I AM, IT IS, or YOU ARE and THEY ARE.
pub type Person = first | third | plural

// NOBODY is read as EVERYONE with the verb negated.
pub data Subject { thing: Thing, is_nobody: Bool = false }

pub fn Subject.person(self) -> Person {
  if @thing == :me { return :first }
  if @thing == :aunt or @thing.is_plural { :plural } else { :third }
}

pub fn Reader.subject(edit self) -> Subject {
  if @eat(:i) { return Subject { thing: :me } }
  if @eat(:you) { return Subject { thing: :aunt } }
  if @eat(:it) or @eat(:they) { return Subject { thing: @gift } }
  if @eat(:everyone) { return Subject { thing: :everyone } }
  if @eat(:nobody) { return Subject { thing: :everyone, is_nobody: true } }
  if @eat_noun(:moths) { return Subject { thing: :moths } }
  Subject { thing: @noun_phrase(:subject) }
}

pub fn Reader.object(edit self) -> Thing {
  if @eat(:you) { return :aunt }
  if @eat(:it) or @eat(:them) { return @gift }
  @noun_phrase(:object)
}

// Reads a phrase such as YOUR VERY LOVELY HAT, and keeps its adjectives as asides.
fn Reader.noun_phrase(edit self, need: Need) -> Thing {
  (is_hers, is_such) = (@sees(:your), @sees(:such))
  if not (@eat(:the) or @eat(:your) or @eat(:such)) { fail @stuck(need) }

  qualifiers = @qualifiers()
  some(:noun(thing)) = @peek() else fail @stuck(:noun)
  if is_hers and not thing.is_dear() { fail @stuck(:her_thing) }
  if is_such and thing != @gift { fail @stuck(:gift) }
  @advance()

  @asides += qualifiers.map(one => Description {
    thing,
    degree: one.degree,
    adjective: one.adjective,
  })

  thing
}

fn Reader.sees_qualifier(self) -> Bool {
  @peek() is some(:particle(:quite | :very) | :adjective(_))
}

pub fn Reader.qualifiers(edit self) -> List<Qualifier> {
  var found = List<Qualifier>()
  while @sees_qualifier() {
    found.push(Qualifier { degree: @degree(), adjective: @adjective() })
  }

  found
}

// Whether a phrase with no THE, YOUR or SUCH starts here, such as VERY WARM SOCKS.
pub fn Reader.sees_sort(self) -> Bool {
  @sees_qualifier() or (@peek() is some(:noun(thing)) and thing.names_a_sort())
}

pub fn Reader.sort(edit self) -> Thing {
  some(:noun(thing)) = @peek() else fail @stuck(:sort)
  if not thing.names_a_sort() { fail @stuck(:sort) }
  @advance()
  thing
}

pub fn Reader.degree(edit self) -> Degree {
  if @eat(:very) { :very } else if @eat(:quite) { :quite } else { :plain }
}

pub fn Reader.adjective(edit self) -> Adjective {
  some(:adjective(adjective)) = @peek() else fail @stuck(:adjective)
  @advance()
  adjective
}

// Reads the rest of a list such as WARM AND NOT ITCHY, as asides.
pub fn Reader.further_descriptions(edit self, thing: Thing) {
  while @eat(:and) {
    aside = Description {
      thing,
      is_negated: @eat(:not),
      degree: @degree(),
      adjective: @adjective(),
    }

    @asides.push(aside)
  }
}
