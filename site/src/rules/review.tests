import ./facts { Fact, exactly }
import ./present { Hope }
import ./words { spell }

fn socks() -> Present {
  var hideous = Fact { text: "They're hideous.", spans: Map() }
  hideous.spans[:quality(:socks, :looks)] = exactly(-3)
  var warm = Fact { text: "They're quite warm.", spans: Map() }
  warm.spans[:quality(:socks, :warmth)] = exactly(2)

  Present {
    id: "",
    name: "",
    gift: :socks,
    occasion: "",
    tag: "",
    facts: [hideous, warm],
    hopes: [Hope { theme: :virtue(:socks, :looks), wish: "", hint: "" }],
    tray: [],
    answer: [],
    par: 10,
  }
}

fn reviewed(lines: [Str]) -> Review { Review.of(lines.map(line => spell(line)), socks()) }

fn points(lines: [Str]) -> List<Int> { reviewed(lines).lines.map(line => line.points()) }

test "what she hopes to hear counts triple, for better or worse" {
  expect points(["I HAVE NEVER SEEN SUCH SOCKS", "I HAVE NEVER WORN SUCH SOCKS"]) == [9, 3]
  expect points(["THEY ARE HIDEOUS"]) == [-3]
}

test "a compliment counts once, at its best, and an insult counts every time" {
  expect points(["THEY ARE WARM", "THEY ARE QUITE WARM", "THEY ARE WARM"]) == [1, 1, 0]
  expect points(["I HATE THEM", "I HATE THEM"]) == [-2, -2]
}

test "a lie names the fact that it contradicts, and spoils the whole note" {
  review = reviewed(["I HAVE NEVER SEEN SUCH SOCKS", "THEY ARE VERY WARM", "THANK YOU"])
  expect review.lines[1].verdict is :lie(_, 1)
  expect review.score() == 10
  expect review.outcome(10) == :caught
}

test "what no fact mentions isn't a lie" {
  expect reviewed(["I LOVE THEM VERY MUCH"]).lines[0].verdict is :accepted(_)
}

test "an unreadable line costs nothing, even if it starts out as a lie" {
  review = reviewed(["THEY ARE LOVELY NEVER", "I HAVE NEVER SEEN SUCH SOCKS", "THANK YOU"])
  expect review.lines[0].verdict is :returned(_)
  expect review.outcome(10) == :overjoyed
}

test "each third of par earns a heart" {
  scores: List<Int> = [-1, 0, 3, 4, 6, 7, 9, 10, 99]
  expect scores.map(score => truthful_outcome(score, 10)) == [
    :hurt, :unmoved, :unmoved, :pleased, :pleased, :delighted, :delighted, :overjoyed, :overjoyed,
  ]
}
