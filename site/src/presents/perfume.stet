// What's true of EVERYONE or NOBODY can make you sound special.
import ../rules/facts { at_least, at_most, exactly }
import ../rules/meaning { living_things }
import ../rules/present { Hope, Present }
import ../rules/words { spell }
import ./shorthand { already, doing, fact, liking, not_at_all, now, quality }

pub const parcel = Present {
  id: "perfume",
  name: "The perfume",
  gift: :perfume,
  occasion: "The village fête",
  tag: "It’s called Nuit de Grimsby. I knew at once that it was you. Has it turned any heads?",
  facts: [
    fact("The perfume smells foul, and is very powerful.", [
      quality(:perfume, :scent, at_most(-1)), quality(:perfume, :strength, exactly(3)),
    ]),
    fact(
      "Everyone hates it exactly as much as you do. Even her: she won it in the raffle.",
      living_things.map(who => liking(who, :perfume, exactly(-3), now)),
    ),
    fact(
      "Everyone has noticed it, some of them from passing trains.",
      living_things.map(who => doing(who, :notice, :perfume, at_least(1), already)),
    ),
    fact("You are quite overwhelmed, though not very, now that a window is open.", [
      quality(:me, :shock, exactly(2)),
    ]),
    fact("You are not delighted.", [quality(:me, :joy, not_at_all)]),
  ],
  hopes: [
    Hope {
      theme: :virtue(:perfume, :scent),
      wish: "that it smells divine",
      hint: "It isn’t fragrant, but there’s another word that a perfume would be proud of.",
    },
    Hope {
      theme: :fondness(:perfume),
      wish: "that you adore it",
      hint: "If everyone hates it equally, then who likes it more than you do?",
    },
    Hope {
      theme: :popularity(:perfume),
      wish: "that it turns heads",
      hint: "Heads have certainly turned. Tell her what EVERYONE has done.",
    },
  ],
  tray: spell("I I YOU IT IT EVERYONE NOBODY PERFUME AM IS HAS THANK LIKE LIKES NOTICED")
    + spell("FRAGRANT POWERFUL DELIGHTED OVERWHELMED NEVER QUITE VERY THE FOR MORE THAN AND"),
  answer: [
    spell("THANK YOU FOR THE VERY POWERFUL PERFUME"),
    spell("I AM QUITE OVERWHELMED"),
    spell("EVERYONE HAS NOTICED IT"),
    spell("NOBODY LIKES IT MORE THAN I"),
  ],
  par: 25,
}
