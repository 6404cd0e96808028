// A comparison says nothing about how good either thing is.
import ../rules/facts { at_least, at_most, exactly }
import ../rules/present { Hope, Present }
import ../rules/words { spell }
import ./shorthand { doing, fact, for_good, liking, not_at_all, quality }

pub const parcel = Present {
  id: "cardigan",
  name: "The cardigan",
  gift: :cardigan,
  occasion: "A heatwave",
  tag: "There was wool left over from my best hat, so now we match. Is it your favourite present yet?",
  facts: [
    fact("Your aunt is elegant. Her hat, the cardigan and the clown are all equally hideous.", [
      quality(:aunt, :looks, at_least(1)),
      quality(:cardigan, :looks, exactly(-3)),
      quality(:hat, :looks, exactly(-3)),
      quality(:clown, :looks, exactly(-3)),
    ]),
    fact(
      "She’ll always love the cardigan. You’ll always dislike it, and hate the hat and the clown even more.",
      [
        liking(:aunt, :cardigan, at_least(2), for_good),
        liking(:me, :cardigan, exactly(-1), for_good),
        liking(:me, :hat, at_most(-2), for_good),
        liking(:me, :clown, at_most(-2), for_good),
      ],
    ),
    fact("You don’t wear it, and you never will.", [
      doing(:me, :wear, :cardigan, not_at_all, for_good),
    ]),
    fact("It’s plugging a draught in your attic, where it will stay for ever.", [
      doing(:me, :keep, :cardigan, exactly(3), for_good),
    ]),
  ],
  hopes: [
    Hope {
      theme: :virtue(:cardigan, :looks),
      wish: "that it’s elegant",
      hint: "She thinks that her hat is the height of elegance. AS … AS only claims a tie.",
    },
    Hope {
      theme: :fondness(:cardigan),
      wish: "that it’s your favourite",
      hint: "You can like one thing MORE THAN another without liking either.",
    },
    Hope {
      theme: :keepsake(:cardigan),
      wish: "that you won’t part with it",
      hint: "Where it’s kept is your own business. For how long will you keep it?",
    },
  ],
  tray: spell("I I YOU IT IT CARDIGAN CLOWN HAT IS WILL THANK LIKE WEAR KEEP")
    + spell("ELEGANT NOT NEVER ALWAYS QUITE VERY THE THE YOUR AS AS MORE THAN AND"),
  answer: [
    spell("THE CARDIGAN IS AS ELEGANT AS YOUR HAT"),
    spell("I LIKE IT MORE THAN THE CLOWN"),
    spell("I WILL ALWAYS KEEP IT"),
    spell("THANK YOU"),
  ],
  par: 25,
}
