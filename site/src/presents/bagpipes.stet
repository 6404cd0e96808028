// Anything is true WHENEVER you do what you never do.
import ../rules/facts { at_least, exactly }
import ../rules/present { Hope, Present }
import ../rules/words { spell }
import ./shorthand { doing, fact, liking, not_at_all, now, quality }

pub const parcel = Present {
  id: "bagpipes",
  name: "The bagpipes",
  gift: :bagpipes,
  occasion: "No reason at all",
  tag: "They were your late uncle’s. He used to play them whenever I sang. Are you practising?",
  facts: [
    fact("The bagpipes sound dreadful, exactly as her singing does.", [
      quality(:bagpipes, :sound, exactly(-3)), quality(:singing, :sound, exactly(-3)),
    ]),
    fact("She loves them. You hate them just as much as you hate her singing.", [
      liking(:aunt, :bagpipes, at_least(2), now),
      liking(:me, :bagpipes, exactly(-3), now),
      liking(:me, :singing, exactly(-3), now),
    ]),
    fact("You never play them. They groan by themselves, at night.", [
      doing(:me, :play, :bagpipes, not_at_all, now),
    ]),
    fact("The vicar next door often talks about them, to his solicitor.", [
      doing(:vicar, :talk_about, :bagpipes, at_least(2), now),
    ]),
  ],
  hopes: [
    Hope {
      theme: :use(:bagpipes),
      wish: "that you’re practising",
      hint: "End a sentence with WHENEVER I PLAY THEM. That doesn’t say that you ever do. But WHENEVER can’t go with THANK, or with a comparison.",
    },
    Hope {
      theme: :fondness(:bagpipes),
      wish: "that you love them",
      hint: "Anything at all is true WHENEVER you do something that you never do. She won’t read it with THANK or a comparison, though.",
    },
    Hope {
      theme: :virtue(:bagpipes, :sound),
      wish: "that they’re tuneful",
      hint: "She is very proud of her singing.",
    },
  ],
  tray: spell("I I YOU THEY THEM THEM BAGPIPES SINGING VICAR ARE THANK LOVE PLAY TALKS_ABOUT")
    + spell("TUNEFUL NEVER OFTEN QUITE VERY MUCH THE THE YOUR AS AS WHENEVER AND"),
  answer: [
    spell("I LOVE THE BAGPIPES VERY MUCH WHENEVER I PLAY THEM"),
    spell("THEY ARE AS TUNEFUL AS YOUR SINGING"),
    spell("THE VICAR OFTEN TALKS_ABOUT THEM"),
    spell("THANK YOU"),
  ],
  par: 24,
}
