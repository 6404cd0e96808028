const warmth = Topic.quality(:socks, :warmth)
const looks = Topic.quality(:socks, :looks)
const hat_looks = Topic.quality(:hat, :looks)

fn fact(bounds: [(Topic, Span)]) -> Fact { Fact { text: "", spans: Map.of(bounds, pair => pair) } }

test "socks that are quite warm are also warm, but aren't very warm" {
  quite_warm = fact([(warmth, exactly(2))])
  expect not quite_warm.contradicts(:within(Bound { topic: warmth, span: at_least(1) }))
  expect not quite_warm.contradicts(:within(Bound { topic: warmth, span: at_least(2) }))
  expect quite_warm.contradicts(:within(Bound { topic: warmth, span: at_least(3) }))
  expect quite_warm.contradicts(:within(Bound { topic: warmth, span: at_most(1) }))
}

test "a fact has nothing to say about another topic" {
  very_lovely = Bound { topic: looks, span: at_least(3) }
  expect not fact([(warmth, exactly(2))]).contradicts(:within(very_lovely))
}

test "of two things that tie, neither is above the other or below it" {
  both_hideous = fact([(looks, exactly(-3)), (hat_looks, exactly(-3))])
  expect both_hideous.contradicts(:above(looks, hat_looks))
  expect not both_hideous.contradicts(:not_below(looks, hat_looks))
}

test "an either is only contradicted if both of its sides are" {
  lovely_or_warm = Statement.either(
    Bound { topic: looks, span: at_least(1) },
    Bound { topic: warmth, span: at_least(1) },
  )
  expect not fact([(looks, exactly(-3))]).contradicts(lovely_or_warm)
  expect fact([(looks, exactly(-3)), (warmth, exactly(0))]).contradicts(lovely_or_warm)
}
