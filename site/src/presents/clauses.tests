// Checks every clause of every fact, by saying its English again in words that the grammar reads.
// The formal meaning has to say all that those sentences do, and no more.
import ../rules/facts { Bound, Fact, Statement, Topic, at_most }
import ../rules/grammar { parse }
import ../rules/meaning { statements }
import ../rules/words { Adjective, Form, Thing, spell }
import ./helpers { bears_out, narrowed, nothing_known }
import ./year { presents }

// Write `says` from the English, without looking at the formal meaning. It may use any word, in the
// tray or not, and needs a sentence for each tense that the fact is meant to cover.
//
// A fact can only make two things tie by giving them one exact level, which is more than its
// English says. `ties_at` names that level.
data Restatement { english: Text, says: List<Text>, ties_at: List<Text> = [] }

fn restate(english: Str, says: List<Text>, ties_at: List<Text> = []) -> Restatement {
  Restatement { english, says, ties_at }
}

const socks: List<Restatement> = [
  restate("The socks are utterly hideous.", ["THE SOCKS ARE VERY HIDEOUS"]),
  restate("They are quite warm, but not very.", ["THEY ARE QUITE WARM AND NOT VERY WARM"]),
  restate("You hate them, and you haven’t worn them.", [
    "I HATE THEM", "I HAVE HATED THEM",
    "I HAVE NOT WORN THEM", "I DO NOT WEAR THEM",
  ]),
  restate("You’ve seen them now, but you had never seen or worn anything like them.", [
    "I HAVE SEEN THEM", "I SEE THEM",
    "I HAVE NEVER SEEN SUCH SOCKS", "I HAVE NEVER WORN SUCH SOCKS",
  ]),
  restate("Your aunt is very kind, and you love her.", [
    "YOU ARE VERY KIND", "I LOVE YOU", "I HAVE LOVED YOU",
  ]),
]

const cake: List<Restatement> = [
  restate("The cake is revolting. You’ve tasted it, and you had never tasted anything like it.", [
    "THE CAKE IS NOT DELICIOUS",
    "I HAVE TASTED IT",
    "I TASTE IT",
    "I HAVE NEVER TASTED SUCH CAKE",
    "I HAVE NEVER FINISHED SUCH CAKE",
  ]),
  restate("It’s too old to be fresh, but too full of brandy to go stale.", [
    "IT IS NOT FRESH AND NOT STALE",
  ]),
  restate("You hate it, and you haven’t finished it.", [
    "I HATE IT", "I HAVE HATED IT",
    "I HAVE NOT FINISHED IT", "I DO NOT FINISH IT",
  ]),
  restate("The dog loves it very much indeed.", [
    "THE DOG LOVES IT VERY MUCH",
    "THE DOG HAS LOVED IT VERY MUCH",
  ]),
]

const clown: List<Restatement> = [
  restate("The clown is hideous. It’s also very striking, as a wasp in a car is.", [
    "THE CLOWN IS HIDEOUS AND VERY STRIKING",
  ]),
  restate("You hate it, and you always will.", ["I HATE IT", "I WILL ALWAYS HATE IT"]),
  restate("You think of it often, at 3 a.m., and will for years. Not always, thank heaven.", [
    "I OFTEN THINK_OF IT", "I WILL OFTEN THINK_OF IT",
    "not I ALWAYS THINK_OF IT", "not I WILL ALWAYS THINK_OF IT",
  ]),
  restate("You aren’t keeping it. The jumble sale is on Saturday.", [
    "I DO NOT KEEP IT", "I WILL NOT KEEP IT",
  ]),
  restate("That face will stay with you until you die.", [
    "I NEVER FORGET IT",
    "I WILL NEVER FORGET IT",
  ]),
]

const cardigan: List<Restatement> = [
  restate(
    "Your aunt is elegant. Her hat, the cardigan and the clown are all equally hideous.",
    [
      "YOU ARE ELEGANT",
      "THE CARDIGAN IS HIDEOUS",
      "YOUR HAT IS AS HIDEOUS AS THE CARDIGAN",
      "THE CARDIGAN IS AS HIDEOUS AS THE CLOWN",
      "THE CLOWN IS AS HIDEOUS AS YOUR HAT",
    ],
    ties_at: ["YOUR HAT IS VERY HIDEOUS", "IT IS VERY HIDEOUS", "THE CLOWN IS VERY HIDEOUS"],
  ),
  restate(
    "She’ll always love the cardigan. You’ll always dislike it, and hate the hat and the clown even more.",
    [
      "YOU LOVE THE CARDIGAN", "YOU WILL ALWAYS LOVE THE CARDIGAN",
      "I DO NOT LIKE IT", "I WILL NEVER LIKE IT", "I DO NOT HATE IT", "I WILL NEVER HATE IT",
      "I HATE YOUR HAT", "I WILL ALWAYS HATE YOUR HAT", "I HATE YOUR HAT MORE THAN IT",
      "I HATE THE CLOWN", "I WILL ALWAYS HATE THE CLOWN", "I HATE THE CLOWN MORE THAN IT",
    ],
  ),
  restate("You don’t wear it, and you never will.", ["I DO NOT WEAR IT", "I WILL NEVER WEAR IT"]),
  restate("It’s plugging a draught in your attic, where it will stay for ever.", [
    "I ALWAYS KEEP IT",
    "I WILL ALWAYS KEEP IT",
  ]),
]

const perfume: List<Restatement> = [
  restate("The perfume smells foul, and is very powerful.", [
    "THE PERFUME IS NOT FRAGRANT AND VERY POWERFUL",
  ]),
  restate(
    "Everyone hates it exactly as much as you do. Even her: she won it in the raffle.",
    [
      "EVERYONE HATES IT", "EVERYONE HAS HATED IT", "YOU HATE IT",
      "EVERYONE HATES IT AS MUCH AS I DO", "NOBODY HATES IT MORE THAN I DO",
    ],
    ties_at: ["EVERYONE HATES IT VERY MUCH", "EVERYONE HAS HATED IT VERY MUCH"],
  ),
  restate("Everyone has noticed it, some of them from passing trains.", [
    "EVERYONE HAS NOTICED IT",
    "EVERYONE NOTICES IT",
  ]),
  restate("You are quite overwhelmed, though not very, now that a window is open.", [
    "I AM QUITE OVERWHELMED AND NOT VERY OVERWHELMED",
  ]),
  restate("You are not delighted.", ["I AM NOT DELIGHTED"]),
]

const poems: List<Restatement> = [
  restate("The poems are very dull. The printer wrote to warn you.", ["THE POEMS ARE VERY DULL"]),
  restate("You haven’t started reading them, so you can’t very well stop.", [
    "I HAVE NOT READ THEM", "I DO NOT READ THEM",
    "I CANNOT STOP_READING THEM", "I DO NOT STOP_READING THEM", "I HAVE NOT STOPPED_READING THEM",
  ]),
  restate("You’ve never liked them. But while the book stays shut, you can’t tire of them.", [
    "I HAVE NEVER LIKED THEM", "I DO NOT LIKE THEM",
    "I CANNOT TIRE_OF THEM", "I DO NOT TIRE_OF THEM", "I HAVE NOT TIRED_OF THEM",
  ]),
  restate("You can’t say a single word in their praise.", [
    "I CANNOT PRAISE THEM",
    "I DO NOT PRAISE THEM",
  ]),
  restate("Your aunt is very kind, but she isn’t brilliant.", [
    "YOU ARE VERY KIND AND NOT BRILLIANT",
  ]),
]

const bagpipes: List<Restatement> = [
  restate("The bagpipes sound dreadful, exactly as her singing does.", [
    "THE BAGPIPES ARE NOT TUNEFUL", "YOUR SINGING IS NOT TUNEFUL",
    "THEY ARE AS TUNEFUL AS YOUR SINGING", "YOUR SINGING IS AS TUNEFUL AS THEM",
  ]),
  restate(
    "She loves them. You hate them just as much as you hate her singing.",
    [
      "YOU LOVE THEM", "YOU HAVE LOVED THEM", "I HATE THEM", "I HATE YOUR SINGING",
      "I HATE THEM AS MUCH AS YOUR SINGING", "I HATE YOUR SINGING AS MUCH AS THEM",
    ],
    ties_at: [
      "I HATE THEM VERY MUCH", "I HAVE HATED THEM VERY MUCH",
      "I HATE YOUR SINGING VERY MUCH", "I HAVE HATED YOUR SINGING VERY MUCH",
    ],
  ),
  restate("You never play them. They groan by themselves, at night.", [
    "I NEVER PLAY THEM",
    "I HAVE NEVER PLAYED THEM",
  ]),
  restate("The vicar next door often talks about them, to his solicitor.", [
    "THE VICAR OFTEN TALKS_ABOUT THEM",
    "THE VICAR HAS OFTEN TALKED_ABOUT THEM",
  ]),
]

const more_socks: List<Restatement> = [
  restate(
    "Your aunt is lovely. The socks are exactly as hideous as her hat.",
    [
      "YOU ARE LOVELY", "THE SOCKS ARE HIDEOUS",
      "THE SOCKS ARE AS HIDEOUS AS YOUR HAT", "YOUR HAT IS AS HIDEOUS AS THE SOCKS",
    ],
    ties_at: ["THE SOCKS ARE VERY HIDEOUS", "YOUR HAT IS VERY HIDEOUS"],
  ),
  restate("You’ve seen them, and you had seen such socks before: last Christmas.", [
    "I HAVE SEEN THEM",
    "I HAVE SEEN SUCH SOCKS",
  ]),
  restate("You don’t like them, and you never wear them. The moths love them.", [
    "I DO NOT LIKE THEM", "I HAVE NOT LIKED THEM",
    "I NEVER WEAR THEM", "I HAVE NEVER WORN THEM",
    "THE MOTHS LOVE THEM", "THE MOTHS HAVE LOVED THEM",
  ]),
  restate("You often think of your aunt. You love her dearly.", [
    "I OFTEN THINK_OF YOU", "I HAVE OFTEN THOUGHT_OF YOU",
    "I LOVE YOU DEARLY", "I HAVE LOVED YOU DEARLY",
  ]),
]

const restatements: List<List<Restatement>> = [
  socks,
  cake,
  clown,
  cardigan,
  perfume,
  poems,
  bagpipes,
  more_socks,
]

// The grammar has no NOT ALWAYS, so "not" before a sentence says that its level isn't reached.
fn claimed_by(text: Str, gift: Thing) -> List<Statement> {
  denied = text.strip_prefix("not ") else return statements(parse(spell(text), gift))
  [:within(bound)] = statements(parse(spell(denied), gift)) else panic("can't deny {denied}")
  [:within(Bound { ..bound, span: at_most(bound.span.low - 1) })]
}

// Merges the levels that no word tells apart. Nothing is beyond VERY, no magnet says DISLIKE, a
// deed can't be done less than NEVER, and some qualities have no word for their bad end.
fn as_worded(topic: Topic, level: Int) -> Int {
  lowest = match topic {
    :liking(_, _, _) => if level == -1 { 0 } else { -3 }
    :quality(_, quality) if Adjective.all.any(one => one.quality == quality and one.sign < 0) => -3
    else => 0
  }

  level.clamp(lowest, 3)
}

test "every fact is restated, from the English that the player reads" {
  expect presents.map(present => present.facts.map(fact => fact.text))
    == restatements.map(listed => listed.map(one => one.english))
}

test "a fact means all that its English says" {
  round = each(0..presents.size)
  present = presents[round]
  for at, fact in present.facts {
    left_out = restatements[round][at].says.filter(text => {
      not claimed_by(text, present.gift).all(statement => bears_out(fact, statement))
    })

    expect left_out == []
  }
}

test "a fact means no more than its English says" {
  round = each(0..presents.size)
  present = presents[round]
  for at, fact in present.facts {
    restated = restatements[round][at]
    claimed = (restated.says + restated.ties_at).flat_map(text => claimed_by(text, present.gift))
    said = narrowed(nothing_known, claimed) else panic("{fact.text} can't be true")
    differing = (fact.spans.keys() + said.spans.keys()).filter(topic => {
      (meant, worded) = (fact.span(topic), said.span(topic))
      as_worded(topic, meant.low) != as_worded(topic, worded.low)
        or as_worded(topic, meant.high) != as_worded(topic, worded.high)
    })

    expect differing == []
    expect fact.spans.keys().filter(topic => not said.spans.has(topic)) == []
  }
}

// Otherwise IT IS NOT VERY HIDEOUS would be called a lie, by a fact that only says "hideous".
test "no tray has the word with which to dispute the level of a tie" {
  for round, present in presents {
    for word in restatements[round].flat_map(one => one.ties_at).flat_map(text => spell(text)) {
      match word {
        :adjective(_) => expect not present.tray.has(word)
        :verb(verb, _) => expect not Form.all.any(form => present.tray.has(:verb(verb, form)))
        else => {}
      }
    }
  }
}
