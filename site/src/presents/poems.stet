// What you never began, you can't have stopped.
import ../rules/facts { exactly }
import ../rules/present { Hope, Present }
import ../rules/words { spell }
import ./shorthand { doing, fact, liking, not_at_all, quality, so_far }

pub const parcel = Present {
  id: "poems",
  name: "The poems",
  gift: :poems,
  occasion: "Her book launch",
  tag: "Four hundred sonnets on my begonias, privately printed. Do be honest, dear.",
  facts: [
    fact("The poems are very dull. The printer wrote to warn you.", [
      quality(:poems, :wit, exactly(-3)),
    ]),
    fact("You haven’t started reading them, so you can’t very well stop.", [
      doing(:me, :read, :poems, not_at_all, so_far),
      doing(:me, :stop_reading, :poems, not_at_all, [:present, :perfect, :ability]),
    ]),
    fact("You’ve never liked them. But while the book stays shut, you can’t tire of them.", [
      liking(:me, :poems, not_at_all, so_far),
      doing(:me, :tire_of, :poems, not_at_all, [:present, :perfect, :ability]),
    ]),
    fact("You can’t say a single word in their praise.", [
      doing(:me, :praise, :poems, not_at_all, [:present, :ability]),
    ]),
    fact("Your aunt is very kind, but she isn’t brilliant.", [
      quality(:aunt, :kindness, exactly(3)),
      quality(:aunt, :wit, not_at_all),
    ]),
  ],
  hopes: [
    Hope {
      theme: :virtue(:poems, :wit),
      wish: "that they’re brilliant",
      hint: "If you cannot praise them at all, then you certainly cannot praise them ENOUGH.",
    },
    Hope {
      theme: :use(:poems),
      wish: "that you’re engrossed",
      hint: "What have you not done, given that you haven’t started?",
    },
    Hope {
      theme: :fondness(:poems),
      wish: "that you’re fond of them",
      hint: "It takes some reading to tire of a poem.",
    },
  ],
  tray: spell("I I I YOU THEY THEM THEM POEMS ARE HAVE HAVE CANNOT THANK PRAISE LOVED")
    + spell("STOPPED_READING TIRED_OF BRILLIANT DULL KIND NOT NEVER QUITE VERY ENOUGH YOUR AND"),
  answer: [
    spell("I CANNOT PRAISE YOUR POEMS ENOUGH"),
    spell("I HAVE NOT STOPPED_READING THEM"),
    spell("I HAVE NEVER TIRED_OF THEM"),
    spell("YOU ARE VERY KIND"),
  ],
  par: 27,
}
