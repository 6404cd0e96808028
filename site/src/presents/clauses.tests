// Checks every clause of every fact, by saying its English again in words that the grammar reads.
// The formal meaning has to say all that those sentences do, and no more.
import ../rules/facts { Bound, Statement, Tense, Topic, at_most }
import ../rules/grammar { parse }
import ../rules/meaning { statements }
import ../rules/verdict { judge }
import ../rules/words { Adjective, Form, Thing, Verb, Word, spell, write_out }
import ./helpers { bears_out, narrowed, nothing_known }
import ./year { presents }

// Write `says` from the English, without looking at the formal meaning. It may use any word, in the
// tray or not, but only the tenses that the English does. `carried_over` adds what always follows
// for another time. If some words of the English plainly imply more, that goes in `implies`, with a
// comment that names them.
//
// A fact can only make two things tie by giving them one exact level, which is more than its
// English says. `ties_at` names that level.
data Restatement { english: Text, says: List<Text>, implies: List<Text>, ties_at: List<Text> }

fn restate(
  english: Str,
  says: List<Text>,
  implies: List<Text> = [],
  ties_at: List<Text> = [],
) -> Restatement {
  Restatement { english, says, implies, ties_at }
}

const socks: List<Restatement> = [
  restate("The socks are utterly hideous.", ["THE SOCKS ARE VERY HIDEOUS"]),
  restate("They are quite warm, but not very.", ["THEY ARE QUITE WARM AND NOT VERY WARM"]),
  restate("You hate them, and you haven’t worn them.", ["I HATE THEM", "I HAVE NOT WORN THEM"]),
  restate("You’ve seen them now, but you had never seen or worn anything like them.", [
    "I HAVE SEEN THEM",
    "I HAVE NEVER SEEN SUCH SOCKS",
    "I HAVE NEVER WORN SUCH SOCKS",
  ]),
  restate("Your aunt is very kind, and you love her.", ["YOU ARE VERY KIND", "I LOVE YOU"]),
]

const cake: List<Restatement> = [
  restate("The cake is revolting. You’ve tasted it, and you had never tasted anything like it.", [
    "THE CAKE IS NOT DELICIOUS",
    "I HAVE TASTED IT",
    "I HAVE NEVER TASTED SUCH CAKE",
    "I HAVE NEVER FINISHED SUCH CAKE",
  ]),
  restate("It’s too old to be fresh, but too full of brandy to go stale.", [
    "IT IS NOT FRESH AND NOT STALE",
  ]),
  restate("You hate it, and you haven’t finished it.", ["I HATE IT", "I HAVE NOT FINISHED IT"]),
  restate("The dog has tasted it and loves it very much indeed, but even he hasn’t finished it.", [
    "THE DOG HAS TASTED IT",
    "THE DOG LOVES IT VERY MUCH",
    "THE DOG HAS NOT FINISHED IT",
  ]),
]

const clown: List<Restatement> = [
  restate("The clown is hideous. It’s also very striking, as a wasp in a car is.", [
    "THE CLOWN IS HIDEOUS AND VERY STRIKING",
  ]),
  restate("You hate it, and you always will.", ["I HATE IT", "I WILL ALWAYS HATE IT"]),
  restate("You think of it often, at 3 a.m., and will for years. Not always, thank heaven.", [
    "I OFTEN THINK_OF IT", "I WILL OFTEN THINK_OF IT",
    "not I ALWAYS THINK_OF IT", "not I WILL ALWAYS THINK_OF IT",
  ]),
  restate("You aren’t keeping it. The jumble sale is on Saturday.", [
    "I DO NOT KEEP IT", "I WILL NOT KEEP IT",
  ]),
  restate(
    "That face will stay with you until you die.",
    ["I WILL NEVER FORGET IT"],
    // What will "stay" with you is with you now.
    implies: ["I NEVER FORGET IT"],
  ),
]

const cardigan: List<Restatement> = [
  restate(
    "Your aunt is elegant. Her hat, the cardigan and the clown are all equally hideous.",
    [
      "YOU ARE ELEGANT",
      "THE CARDIGAN IS HIDEOUS",
      "YOUR HAT IS AS HIDEOUS AS THE CARDIGAN",
      "THE CARDIGAN IS AS HIDEOUS AS THE CLOWN",
      "THE CLOWN IS AS HIDEOUS AS YOUR HAT",
    ],
    ties_at: ["YOUR HAT IS VERY HIDEOUS", "IT IS VERY HIDEOUS", "THE CLOWN IS VERY HIDEOUS"],
  ),
  restate(
    "She’ll always love the cardigan. You’ll always dislike it, and hate the hat and the clown even more.",
    [
      "YOU WILL ALWAYS LOVE THE CARDIGAN",
      "I WILL NEVER LIKE IT",
      "I WILL NEVER HATE IT",
      "I WILL ALWAYS HATE YOUR HAT",
      "I WILL ALWAYS HATE YOUR HAT MORE THAN IT",
      "I WILL ALWAYS HATE THE CLOWN",
      "I WILL ALWAYS HATE THE CLOWN MORE THAN IT",
    ],
    // "Always" starts now.
    implies: [
      "YOU LOVE THE CARDIGAN", "I DO NOT LIKE IT", "I DO NOT HATE IT",
      "I HATE YOUR HAT", "I HATE YOUR HAT MORE THAN IT",
      "I HATE THE CLOWN", "I HATE THE CLOWN MORE THAN IT",
    ],
  ),
  restate("You don’t wear it, and you never will.", ["I DO NOT WEAR IT", "I WILL NEVER WEAR IT"]),
  restate("It’s plugging a draught in your attic, where it will stay for ever.", [
    "I ALWAYS KEEP IT",
    "I WILL ALWAYS KEEP IT",
  ]),
]

const perfume: List<Restatement> = [
  restate("The perfume smells foul, and is very powerful.", [
    "THE PERFUME IS NOT FRAGRANT AND VERY POWERFUL",
  ]),
  restate(
    "Everyone hates it exactly as much as you do. Even her: she won it in the raffle.",
    [
      "EVERYONE HATES IT", "YOU HATE IT",
      "EVERYONE HATES IT AS MUCH AS I DO", "NOBODY HATES IT MORE THAN I DO",
    ],
    ties_at: ["EVERYONE HATES IT VERY MUCH"],
  ),
  restate("Everyone has noticed it, some of them from passing trains.", [
    "EVERYONE HAS NOTICED IT",
  ]),
  restate("You are quite overwhelmed, though not very, now that a window is open.", [
    "I AM QUITE OVERWHELMED AND NOT VERY OVERWHELMED",
  ]),
  restate("You are not delighted.", ["I AM NOT DELIGHTED"]),
]

const poems: List<Restatement> = [
  restate("The poems are very dull. The printer wrote to warn you.", ["THE POEMS ARE VERY DULL"]),
  restate(
    "You haven’t started reading them, so you can’t very well stop.",
    ["I HAVE NOT READ THEM", "I CANNOT STOP_READING THEM"],
    // If you "haven’t started", there was never a time when you could have stopped.
    implies: ["I HAVE NOT STOPPED_READING THEM"],
  ),
  restate(
    "You’ve never liked them. But while the book stays shut, you can’t tire of them.",
    ["I HAVE NEVER LIKED THEM", "I CANNOT TIRE_OF THEM"],
    // A book that "stays" shut has been shut so far.
    implies: ["I HAVE NOT TIRED_OF THEM"],
  ),
  restate("You can’t say a single word in their praise.", ["I CANNOT PRAISE THEM"]),
  restate("Your aunt is very kind, but she isn’t brilliant.", [
    "YOU ARE VERY KIND AND NOT BRILLIANT",
  ]),
]

const bagpipes: List<Restatement> = [
  restate("The bagpipes sound dreadful, exactly as her singing does.", [
    "THE BAGPIPES ARE NOT TUNEFUL", "YOUR SINGING IS NOT TUNEFUL",
    "THEY ARE AS TUNEFUL AS YOUR SINGING", "YOUR SINGING IS AS TUNEFUL AS THEM",
  ]),
  restate(
    "She loves them. You hate them just as much as you hate her singing.",
    [
      "YOU LOVE THEM", "I HATE THEM", "I HATE YOUR SINGING",
      "I HATE THEM AS MUCH AS YOUR SINGING", "I HATE YOUR SINGING AS MUCH AS THEM",
    ],
    ties_at: ["I HATE THEM VERY MUCH", "I HATE YOUR SINGING VERY MUCH"],
  ),
  restate("You never play them. They groan by themselves, at night.", ["I NEVER PLAY THEM"]),
  restate("The vicar next door often talks about them, to his solicitor.", [
    "THE VICAR OFTEN TALKS_ABOUT THEM",
  ]),
]

const more_socks: List<Restatement> = [
  restate(
    "Your aunt is lovely. The socks are exactly as hideous as her hat.",
    [
      "YOU ARE LOVELY", "THE SOCKS ARE HIDEOUS",
      "THE SOCKS ARE AS HIDEOUS AS YOUR HAT", "YOUR HAT IS AS HIDEOUS AS THE SOCKS",
    ],
    ties_at: ["THE SOCKS ARE VERY HIDEOUS", "YOUR HAT IS VERY HIDEOUS"],
  ),
  restate("You’ve seen them, and you had seen such socks before: last Christmas.", [
    "I HAVE SEEN THEM",
    "I HAVE SEEN SUCH SOCKS",
  ]),
  restate("You don’t like them, and you never wear them. The moths love them.", [
    "I DO NOT LIKE THEM",
    "I NEVER WEAR THEM",
    "THE MOTHS LOVE THEM",
  ]),
  restate("You often think of your aunt. You love her dearly.", [
    "I OFTEN THINK_OF YOU",
    "I LOVE YOU DEARLY",
  ]),
]

const restatements: List<List<Restatement>> = [
  socks,
  cake,
  clown,
  cardigan,
  perfume,
  poems,
  bagpipes,
  more_socks,
]

// The grammar has no NOT ALWAYS, so "not" before a sentence says that its level isn't reached.
fn claimed_by(text: Str, gift: Thing) -> List<Statement> {
  denied = text.strip_prefix("not ") else return statements(parse(spell(text), gift))
  [:within(bound)] = statements(parse(spell(denied), gift)) else panic("can't deny {denied}")
  [:within(Bound { ..bound, span: at_most(bound.span.low - 1) })]
}

// What someone has never done or felt, or can't, they don't now. Nothing else carries over from one
// time to another.
fn carried_over(statement: Statement) -> Statement? {
  :within(bound) = statement else return none
  if bound.span != at_most(0) { return none }
  topic: Topic = match bound.topic {
    :liking(who, thing, :perfect | :ability) => :liking(who, thing, :present)
    :doing(who, verb, thing, :perfect | :ability) => :doing(who, verb, thing, :present)
    else => return none
  }

  :within(Bound { ..bound, topic })
}

// All that the English states or plainly implies.
fn Restatement.claimed(self, gift: Thing) -> List<Statement> {
  stated = (@says + @implies).flat_map(text => claimed_by(text, gift))
  stated + stated.filter_map(carried_over)
}

// Merges the levels that no word tells apart. Nothing is beyond VERY, no magnet says DISLIKE, a
// deed can't be done less than NEVER, and some qualities have no word for their bad end.
fn as_worded(topic: Topic, level: Int) -> Int {
  lowest = match topic {
    :liking(_, _, _) => if level == -1 { 0 } else { -3 }
    :quality(_, quality) if Adjective.all.any(one => one.quality == quality and one.sign < 0) => -3
    else => 0
  }

  level.clamp(lowest, 3)
}

test "every fact is restated, from the English that the player reads" {
  expect presents.map(present => present.facts.map(fact => fact.text))
    == restatements.map(listed => listed.map(one => one.english))
}

test "a fact means all that its English says" {
  round = each(0..presents.size)
  present = presents[round]
  for at, fact in present.facts {
    claimed = restatements[round][at].claimed(present.gift)
    expect claimed.filter(statement => not bears_out(fact, statement)) == []
  }
}

test "a fact means no more than its English says" {
  round = each(0..presents.size)
  present = presents[round]
  for at, fact in present.facts {
    restated = restatements[round][at]
    ties = restated.ties_at.flat_map(text => claimed_by(text, present.gift))
    claimed = restated.claimed(present.gift) + ties
    said = narrowed(nothing_known, claimed) else panic("{fact.text} can't be true")
    differing = (fact.spans.keys() + said.spans.keys()).filter(topic => {
      (meant, worded) = (fact.span(topic), said.span(topic))
      as_worded(topic, meant.low) != as_worded(topic, worded.low)
        or as_worded(topic, meant.high) != as_worded(topic, worded.high)
    })

    expect differing == []
    expect fact.spans.keys().filter(topic => not said.spans.has(topic)) == []
  }
}

fn words_for(thing: Thing) -> List<Word> {
  match thing {
    :me => spell("I")
    :aunt => spell("YOU")
    :everyone => spell("EVERYONE")
    else => spell("THE") + [Word.noun(thing)]
  }
}

// The ways of asserting or denying a deed at one time, with any words at all.
fn ways_to_say(who: Thing, verb: Verb, thing: Thing, tense: Tense) -> List<List<Word>> {
  is_third = who != :aunt and not who.is_plural
  have = if is_third { "HAS" } else { "HAVE" }
  (helper, form): (Str, Form) = match tense {
    :present => (if is_third { "DOES" } else { "DO" }, :base)
    :perfect | :precedent => (have, :participle)
    :future => ("WILL", :base)
    :ability => ("CANNOT", :base)
  }

  object = if tense == :precedent { spell("SUCH") + [Word.noun(thing)] } else { words_for(thing) }
  adverbs: List<Str> = if tense == :ability { [""] } else { ["", "NEVER", "OFTEN", "ALWAYS"] }
  adverbs.map(
    adverb => words_for(who) + spell("{helper} {adverb}") + [Word.verb(verb, form)] + object
  )
}

// This starts from the words, so it also notices if the grammar or the judging confuses two times.
test "no fact makes a lie of a sentence about a time that its English leaves open" {
  round = each(0..presents.size)
  present = presents[round]
  for at, fact in present.facts {
    said = narrowed(nothing_known, restatements[round][at].claimed(present.gift))
      else panic("{fact.text} can't be true")
    var left_open = List<List<Word>>()
    for topic, _ in said.spans {
      for tense in Tense.all {
        match topic {
          :liking(who, thing, _) if not said.spans.has(:liking(who, thing, tense)) => for verb in [
            Verb.like,
            :love,
            :hate,
          ] {
            left_open += ways_to_say(who, verb, thing, tense)
          }
          :doing(who, verb, thing, _) if not said.spans.has(:doing(who, verb, thing, tense)) =>
            left_open += ways_to_say(who, verb, thing, tense)
          else => {}
        }
      }
    }

    // SUCH only goes with the name of the present.
    left_open.retain(words => not words.has(:particle(:such)) or words.has(:noun(present.gift)))
    refused = left_open.filter(words => judge(words, present.gift, [fact]) is not :accepted(_))
    expect refused.map(words => write_out(words)) == []
  }
}

// Otherwise IT IS NOT VERY HIDEOUS would be called a lie, by a fact that only says "hideous".
test "no tray has the word with which to dispute the level of a tie" {
  for round, present in presents {
    for word in restatements[round].flat_map(one => one.ties_at).flat_map(text => spell(text)) {
      match word {
        :adjective(_) => expect not present.tray.has(word)
        :verb(verb, _) => expect not Form.all.any(form => present.tray.has(:verb(verb, form)))
        else => {}
      }
    }
  }
}
