// Some words are true of a horror, but sound like praise.
import ../rules/facts { at_most, exactly }
import ../rules/present { Hope, Present }
import ../rules/words { spell }
import ./shorthand { doing, fact, for_good, liking, not_at_all, quality }

pub const parcel = Present {
  id: "clown",
  name: "The china clown",
  gift: :clown,
  occasion: "Your birthday",
  tag: "His name is Mr Tibbs, and his eyes follow you round the room. Something to treasure!",
  facts: [
    fact("The clown is hideous. It’s also very striking, as a wasp in a car is.", [
      quality(:clown, :looks, at_most(-1)), quality(:clown, :oddness, exactly(3)),
    ]),
    fact("You hate it, and you always will.", [liking(:me, :clown, at_most(-2), for_good)]),
    fact("You think of it often, at 3 a.m., and will for years. Not always, thank heaven.", [
      doing(:me, :think_of, :clown, exactly(2), for_good),
    ]),
    fact("You aren’t keeping it. The jumble sale is on Saturday.", [
      doing(:me, :keep, :clown, not_at_all, for_good),
    ]),
    fact("That face will stay with you until you die.", [
      doing(:me, :forget, :clown, not_at_all, for_good),
    ]),
  ],
  hopes: [
    Hope {
      theme: :virtue(:clown, :looks),
      wish: "that he’s handsome",
      hint: "One of your adjectives can be taken two ways, and she always takes the nicer.",
    },
    Hope {
      theme: :keepsake(:clown),
      wish: "that you’ll treasure him",
      hint: "You won’t keep it. But is there something that you will NEVER do?",
    },
    Hope {
      theme: :thoughts(:clown),
      wish: "that he’s in your thoughts",
      hint: "Say how often you think of it. You needn’t say why.",
    },
  ],
  tray: spell("I I I YOU YOU IT IT CLOWN IS WILL THANK LOVE KEEP FORGET THINK_OF")
    + spell("LOVELY HIDEOUS STRIKING NEVER OFTEN ALWAYS QUITE VERY THE FOR AND"),
  answer: [
    spell("THANK YOU FOR THE VERY STRIKING CLOWN"),
    spell("I OFTEN THINK_OF IT"),
    spell("I WILL NEVER FORGET IT"),
    spell("I LOVE YOU"),
  ],
  par: 28,
}
