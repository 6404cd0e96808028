import ./grammar { parse }
import ./impressions { impressions }
import ./words { spell }

fn strictly(text: Str) -> Text { strict_reading(parse(spell(text), :socks)) }

fn fondly(text: Str) -> List<Text> {
  impressions(parse(spell(text), :socks)).map(impression => fond_reading(impression))
}

test "the strict reading spells out how little is claimed" {
  expect strictly("I HAVE NEVER SEEN SUCH SOCKS")
    == "you have never seen anything else like the socks"
  expect strictly("THEY ARE VERY STRIKING") == "the socks are very hard to ignore"
  expect strictly("THEY ARE NOT QUITE WARM") == "the socks are not warm"
  expect strictly("THEY ARE AS LOVELY AS YOUR HAT") == "the socks are no less lovely than her hat"
  expect strictly("NOBODY LIKES THEM MORE THAN I") == "everyone likes the socks no more than you do"
  expect strictly("NOBODY HAS WORN THEM") == "nobody has worn the socks"
  expect strictly("THE DOG DOES NOT HATE YOU") == "the dog does not hate your aunt"
  expect strictly("I CANNOT PRAISE THEM ENOUGH")
    == "you can’t praise the socks fully, or perhaps at all"
  expect strictly("THANK YOU") == "nothing, since thanks are neither true nor false"
  expect strictly("THANK YOU FOR THE LOVELY SOCKS") == "the socks are lovely"
  expect strictly("I LOVE THE WARM SOCKS WHENEVER I WEAR THEM")
    == "either you never wear the socks, or you love the socks; and the socks are warm"
}

test "a sentence with THANK that isn't thanks claims what it says" {
  expect strictly("I NEVER THANK YOU FOR THE WARM SOCKS")
    == "you never thank your aunt for the socks; and the socks are warm"
  expect strictly("THANK THE DOG VERY MUCH") == "you thank the dog very much"
  expect strictly("NOBODY THANKS YOU") == "nobody thanks your aunt"
  expect strictly("I CANNOT THANK THEM ENOUGH")
    == "you can’t thank the socks fully, or perhaps at all"
  expect strictly("I WILL ALWAYS THANK YOU") == claims_nothing
}

test "a generality is shown to be one" {
  expect strictly("I LOVE VERY LOVELY SOCKS") == "you love very lovely socks in general"
  expect strictly("I OFTEN LIKED QUITE POWERFUL FRAGRANT PERFUME")
    == "you have often liked quite strong fragrant perfume in general"
  expect strictly("THE KIND DOG HATES SINGING VERY MUCH")
    == "the dog hates singing in general very much; and the dog is kind"
}

test "the fond reading grows with the flattery" {
  expect fondly("I HAVE NEVER SEEN SUCH SOCKS") == ["the socks are wonderfully lovely"]
  expect fondly("THANK YOU FOR THE WARM SOCKS") == ["you are grateful", "the socks are rather warm"]
  expect fondly("I HATE THEM") == ["you don’t care for the socks"]
}

expect as_prose(spell("NOBODY LIKES IT MORE THAN I")) == "Nobody likes it more than I"
