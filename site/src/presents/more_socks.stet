// The first trick has become a lie, and the best sentence needs no trick at all.
import ../rules/facts { at_least, exactly }
import ../rules/present { Hope, Present }
import ../rules/words { spell }
import ./shorthand { doing, fact, liking, not_at_all, now, quality }

pub const parcel = Present {
  id: "more-socks",
  name: "More socks",
  gift: :socks,
  occasion: "Christmas again",
  tag: "Only socks, I’m afraid. My hands aren’t what they were. I have kept all of your notes.",
  facts: [
    fact("Your aunt is lovely. The socks are exactly as hideous as her hat.", [
      quality(:aunt, :looks, at_least(1)),
      quality(:socks, :looks, exactly(-3)),
      quality(:hat, :looks, exactly(-3)),
    ]),
    fact("You’ve seen them, and you had seen such socks before: last Christmas.", [
      doing(:me, :see, :socks, at_least(1), [:perfect, :precedent]),
    ]),
    fact("You don’t like them, and you never wear them. The moths love them.", [
      liking(:me, :socks, not_at_all, now),
      doing(:me, :wear, :socks, not_at_all, now),
      liking(:moths, :socks, at_least(2), now),
    ]),
    fact("You often think of your aunt. You love her dearly.", [
      doing(:me, :think_of, :aunt, at_least(2), now),
      liking(:me, :aunt, exactly(3), now),
    ]),
  ],
  hopes: [
    Hope {
      theme: :virtue(:socks, :looks),
      wish: "that they look lovely",
      hint: "Last year’s line is a lie this year. But she still has that hat.",
    },
    Hope {
      theme: :use(:socks),
      wish: "that you wear them",
      hint: "Remember how you practised the bagpipes.",
    },
    Hope {
      theme: :fondness(:aunt),
      wish: "that you’re fond of her",
      hint: "There’s no trick to this one.",
    },
  ],
  tray: spell("I I I YOU YOU THEY THEM THEM SOCKS HAT MOTHS ARE HAVE LOVE LOVE SEEN WEAR")
    + spell("THINK_OF LOVELY NEVER QUITE VERY DEARLY THE YOUR SUCH AS AS WHENEVER AND"),
  answer: [
    spell("THEY ARE AS LOVELY AS YOUR HAT"),
    spell("THE MOTHS LOVE THEM"),
    spell("I THINK_OF YOU WHENEVER I WEAR THEM"),
    spell("I LOVE YOU DEARLY"),
  ],
  par: 24,
}
