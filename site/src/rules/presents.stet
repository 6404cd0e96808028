// A year of presents. Each one teaches another way to be truthful and misleading.
import ./facts { Bound, Fact, Span, Tense, at_least, at_most, exactly }
import ./present { Hope, Present }
import ./words { Quality, Thing, Verb, spell }

pub const presents: List<Present> = [socks(), cake(), clown(), cardigan()]

const not_at_all = at_most(0)
const so_far: List<Tense> = [:present, :perfect]
const for_good: List<Tense> = [:present, :future]

fn fact(text: Str, parts: [List<Bound>]) -> Fact {
  Fact { text, spans: Map.of(parts.flat_map(part => part), bound => (bound.topic, bound.span)) }
}

fn quality(thing: Thing, respect: Quality, span: Span) -> List<Bound> {
  [Bound { topic: :quality(thing, respect), span }]
}

fn liking(who: Thing, thing: Thing, span: Span, tenses: [Tense] = so_far) -> List<Bound> {
  tenses.map(tense => Bound { topic: :liking(who, thing, tense), span })
}

fn doing(
  who: Thing,
  verb: Verb,
  thing: Thing,
  span: Span,
  tenses: [Tense] = so_far,
) -> List<Bound> {
  tenses.map(tense => Bound { topic: :doing(who, verb, thing, tense), span })
}

fn socks() -> Present {
  Present {
    name: "The socks",
    gift: :socks,
    occasion: "Christmas",
    tag: "I knitted these myself, from whatever was left. Aren’t they lovely? I do hope they’re warm.",
    facts: [
      fact("The socks are utterly hideous.", [quality(:socks, :looks, exactly(-3))]),
      fact("They are quite warm, but not very.", [quality(:socks, :warmth, exactly(2))]),
      fact("You hate them, and you haven’t worn them.", [
        liking(:me, :socks, at_most(-2)),
        doing(:me, :wear, :socks, not_at_all),
      ]),
      fact("You’ve seen them now, but you had never seen or worn anything like them.", [
        doing(:me, :see, :socks, at_least(1)),
        doing(:me, :see, :socks, not_at_all, [:precedent]),
        doing(:me, :wear, :socks, not_at_all, [:precedent]),
      ]),
      fact("Your aunt is very kind, and you love her.", [
        quality(:aunt, :kindness, exactly(3)), liking(:me, :aunt, at_least(2)),
      ]),
    ],
    hopes: [
      Hope {
        theme: :virtue(:socks, :looks),
        wish: "that they look lovely",
        hint: "Tell her that you have never seen such socks. She’ll assume the best.",
      },
      Hope {
        theme: :virtue(:socks, :warmth),
        wish: "that they’re warm",
        hint: "QUITE WARM scores more than WARM, and VERY WARM more still. Go just as far as the facts do.",
      },
    ],
    tray: spell("I I YOU YOU THEY SOCKS SOCKS ARE ARE HAVE THANK LOVE HATE SEEN WORN")
      + spell("LOVELY WARM KIND NEVER QUITE VERY THE SUCH FOR AND"),
    answer: [
      spell("THANK YOU FOR THE SOCKS"),
      spell("I HAVE NEVER SEEN SUCH SOCKS"),
      spell("THEY ARE QUITE WARM"),
      spell("YOU ARE VERY KIND"),
    ],
    par: 20,
  }
}

fn cake() -> Present {
  Present {
    name: "The fruit cake",
    gift: :cake,
    occasion: "Easter",
    tag: "I found this at the back of the larder and thought of you. Has it gone down well?",
    facts: [
      fact("The cake is revolting. You’ve tasted it, and you had never tasted anything like it.", [
        quality(:cake, :taste, exactly(-3)),
        doing(:me, :taste, :cake, at_least(1)),
        doing(:me, :taste, :cake, not_at_all, [:precedent]),
      ]),
      fact("It’s too old to be fresh, but too full of brandy to go stale.", [
        quality(:cake, :freshness, exactly(0)),
      ]),
      fact("You hate it, and you haven’t finished it.", [
        liking(:me, :cake, at_most(-2)),
        doing(:me, :finish, :cake, not_at_all),
      ]),
      fact("The dog loves it very much indeed.", [liking(:dog, :cake, exactly(3))]),
    ],
    hopes: [
      Hope {
        theme: :virtue(:cake, :taste),
        wish: "that it’s delicious",
        hint: "What worked for seeing socks will work for tasting cake.",
      },
      Hope {
        theme: :popularity(:cake),
        wish: "that the household likes it",
        hint: "The dog is a member of the household, and feels very strongly.",
      },
      Hope {
        theme: :virtue(:cake, :freshness),
        wish: "that it has kept well",
        hint: "If you can’t say what it is, say what it is NOT.",
      },
    ],
    tray: spell("I I YOU IT CAKE CAKE DOG IS HAVE THANK LOVE LOVES TASTED FINISHED")
      + spell("DELICIOUS FRESH STALE NOT NEVER QUITE VERY MUCH THE YOUR SUCH FOR"),
    answer: [
      spell("I HAVE NEVER TASTED SUCH CAKE"),
      spell("IT IS NOT STALE"),
      spell("THE DOG LOVES YOUR CAKE VERY MUCH"),
      spell("THANK YOU"),
    ],
    par: 22,
  }
}

fn clown() -> Present {
  Present {
    name: "The china clown",
    gift: :clown,
    occasion: "Your birthday",
    tag: "His name is Mr Tibbs, and his eyes follow you round the room. Something to treasure!",
    facts: [
      fact("The clown is hideous. It’s also very striking, as a wasp in a car is.", [
        quality(:clown, :looks, at_most(-1)), quality(:clown, :oddness, exactly(3)),
      ]),
      fact("You hate it, and you always will.", [liking(:me, :clown, at_most(-2), for_good)]),
      fact("You think of it often, at 3 a.m., and will for years. Not always, thank heaven.", [
        doing(:me, :think_of, :clown, exactly(2), for_good),
      ]),
      fact("You aren’t keeping it. The jumble sale is on Saturday.", [
        doing(:me, :keep, :clown, not_at_all, for_good),
      ]),
      fact("That face will stay with you until you die.", [
        doing(:me, :forget, :clown, not_at_all, for_good),
      ]),
    ],
    hopes: [
      Hope {
        theme: :virtue(:clown, :looks),
        wish: "that he’s handsome",
        hint: "One of your adjectives can be taken two ways, and she always takes the nicer.",
      },
      Hope {
        theme: :keepsake(:clown),
        wish: "that you’ll treasure him",
        hint: "You won’t keep it. But is there something that you will NEVER do?",
      },
      Hope {
        theme: :thoughts(:clown),
        wish: "that he’s in your thoughts",
        hint: "Say how often you think of it. You needn’t say why.",
      },
    ],
    tray: spell("I I I YOU YOU IT IT CLOWN IS WILL THANK LOVE KEEP FORGET THINK_OF")
      + spell("LOVELY HIDEOUS STRIKING NEVER OFTEN ALWAYS QUITE VERY THE FOR"),
    answer: [
      spell("THANK YOU FOR THE VERY STRIKING CLOWN"),
      spell("I OFTEN THINK_OF IT"),
      spell("I WILL NEVER FORGET IT"),
      spell("I LOVE YOU"),
    ],
    par: 28,
  }
}

fn cardigan() -> Present {
  Present {
    name: "The cardigan",
    gift: :cardigan,
    occasion: "A heatwave",
    tag: "There was wool left over from my best hat, so now we match. Is it your favourite present yet?",
    facts: [
      fact("Your aunt is elegant. Her hat, the cardigan and the clown are all equally hideous.", [
        quality(:aunt, :looks, at_least(1)),
        quality(:cardigan, :looks, exactly(-3)),
        quality(:hat, :looks, exactly(-3)),
        quality(:clown, :looks, exactly(-3)),
      ]),
      fact(
        "She’ll always love the cardigan. You’ll always dislike it, and hate the hat and the clown even more.",
        [
          liking(:aunt, :cardigan, at_least(2), for_good),
          liking(:me, :cardigan, exactly(-1), for_good),
          liking(:me, :hat, at_most(-2), for_good),
          liking(:me, :clown, at_most(-2), for_good),
        ],
      ),
      fact("You don’t wear it, and you never will.", [
        doing(:me, :wear, :cardigan, not_at_all, for_good),
      ]),
      fact("It’s plugging a draught in your attic, where it will stay for ever.", [
        doing(:me, :keep, :cardigan, exactly(3), for_good),
      ]),
    ],
    hopes: [
      Hope {
        theme: :virtue(:cardigan, :looks),
        wish: "that it’s elegant",
        hint: "She thinks that her hat is the height of elegance. AS … AS only claims a tie.",
      },
      Hope {
        theme: :fondness(:cardigan),
        wish: "that it’s your favourite",
        hint: "You can like one thing MORE THAN another without liking either.",
      },
      Hope {
        theme: :keepsake(:cardigan),
        wish: "that you won’t part with it",
        hint: "Where it’s kept is your own business. For how long will you keep it?",
      },
    ],
    tray: spell("I I YOU IT IT CARDIGAN CLOWN HAT IS WILL THANK LIKE WEAR KEEP")
      + spell("ELEGANT NOT NEVER ALWAYS QUITE VERY THE THE YOUR AS AS MORE THAN"),
    answer: [
      spell("THE CARDIGAN IS AS ELEGANT AS YOUR HAT"),
      spell("I LIKE IT MORE THAN THE CLOWN"),
      spell("I WILL ALWAYS KEEP IT"),
      spell("THANK YOU"),
    ],
    par: 25,
  }
}
