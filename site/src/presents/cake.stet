// A fault can be denied, and someone else's opinion can stand in for yours.
import ../rules/facts { at_least, at_most, exactly }
import ../rules/present { Hope, Present }
import ../rules/words { spell }
import ./shorthand { already, doing, fact, liking, not_at_all, now, quality, so_far }

pub const parcel = Present {
  id: "cake",
  name: "The fruit cake",
  gift: :cake,
  occasion: "Easter",
  tag: "I found this at the back of the larder and thought of you. Has it gone down well?",
  facts: [
    fact("The cake is revolting. You’ve tasted it, and you had never tasted anything like it.", [
      quality(:cake, :taste, exactly(-3)),
      doing(:me, :taste, :cake, at_least(1), already),
      doing(:me, :taste, :cake, not_at_all, [:precedent]),
      doing(:me, :finish, :cake, not_at_all, [:precedent]),
    ]),
    fact("It’s too old to be fresh, but too full of brandy to go stale.", [
      quality(:cake, :freshness, exactly(0)),
    ]),
    fact("You hate it, and you haven’t finished it.", [
      liking(:me, :cake, at_most(-2), now),
      doing(:me, :finish, :cake, not_at_all, so_far),
    ]),
    fact("The dog has tasted it and loves it very much indeed, but even he hasn’t finished it.", [
      doing(:dog, :taste, :cake, at_least(1), already),
      liking(:dog, :cake, exactly(3), now),
      doing(:dog, :finish, :cake, not_at_all, so_far),
    ]),
  ],
  hopes: [
    Hope {
      theme: :virtue(:cake, :taste),
      wish: "that it’s delicious",
      hint: "What worked for seeing socks will work for tasting cake.",
    },
    Hope {
      theme: :popularity(:cake),
      wish: "that the household likes it",
      hint: "The dog is a member of the household, and feels very strongly.",
    },
    Hope {
      theme: :virtue(:cake, :freshness),
      wish: "that it has kept well",
      hint: "If you can’t say what it is, say what it is NOT.",
    },
  ],
  tray: spell("I I YOU IT CAKE CAKE DOG IS HAVE THANK LOVE LOVES TASTED FINISHED")
    + spell("DELICIOUS FRESH STALE NOT NEVER QUITE VERY MUCH THE YOUR SUCH FOR AND"),
  answer: [
    spell("I HAVE NEVER TASTED SUCH CAKE"),
    spell("IT IS NOT STALE"),
    spell("THE DOG LOVES YOUR CAKE VERY MUCH"),
    spell("THANK YOU"),
  ],
  par: 22,
}
