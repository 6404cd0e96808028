// SUCH says that a thing is unlike any other, and not that it's better.
import ../rules/facts { at_least, at_most, exactly }
import ../rules/present { Hope, Present }
import ../rules/words { spell }
import ./shorthand { already, doing, fact, liking, not_at_all, now, quality, so_far }

pub const parcel = Present {
  id: "socks",
  name: "The socks",
  gift: :socks,
  occasion: "Christmas",
  tag: "I knitted these myself, from whatever was left. Aren’t they lovely? I do hope they’re warm.",
  facts: [
    fact("The socks are utterly hideous.", [quality(:socks, :looks, exactly(-3))]),
    fact("They are quite warm, but not very.", [quality(:socks, :warmth, exactly(2))]),
    fact("You hate them, and you haven’t worn them.", [
      liking(:me, :socks, at_most(-2), now),
      doing(:me, :wear, :socks, not_at_all, so_far),
    ]),
    fact("You’ve seen them now, but you had never seen or worn anything like them.", [
      doing(:me, :see, :socks, at_least(1), already),
      doing(:me, :see, :socks, not_at_all, [:precedent]),
      doing(:me, :wear, :socks, not_at_all, [:precedent]),
    ]),
    fact("Your aunt is very kind, and you love her.", [
      quality(:aunt, :kindness, exactly(3)),
      liking(:me, :aunt, at_least(2), now),
    ]),
  ],
  hopes: [
    Hope {
      theme: :virtue(:socks, :looks),
      wish: "that they look lovely",
      hint: "Tell her that you have never seen such socks. She’ll assume the best.",
    },
    Hope {
      theme: :virtue(:socks, :warmth),
      wish: "that they’re warm",
      hint: "QUITE WARM scores more than WARM, and VERY WARM more still. Go just as far as the facts do.",
    },
  ],
  tray: spell("I I YOU YOU THEY SOCKS SOCKS ARE ARE HAVE THANK LOVE HATE SEEN WORN")
    + spell("LOVELY WARM KIND NEVER QUITE VERY THE SUCH FOR AND"),
  answer: [
    spell("THANK YOU FOR THE SOCKS"),
    spell("I HAVE NEVER SEEN SUCH SOCKS"),
    spell("THEY ARE QUITE WARM"),
    spell("YOU ARE VERY KIND"),
  ],
  par: 20,
}
