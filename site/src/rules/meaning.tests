import ./facts { Fact, Level, exactly }
import ./grammar { parse }
import ./words { spell }

const warmth = Topic.quality(:socks, :warmth)
const comfort = Topic.quality(:socks, :comfort)
const liking = Topic.liking(:me, :socks, :present)
const wearing = Topic.doing(:me, :wear, :socks, :present)
const any_level: List<Int> = [-3, -2, -1, 0, 1, 2, 3]

// The levels of a topic at which a sentence is true, when some other topics are as given.
fn true_at(text: Str, topic: Topic, given: [(Topic, Level)] = []) -> List<Int> {
  claimed = statements(parse(spell(text), :socks))
  any_level.filter(level => {
    var spans = Map.of(given, ((other, other_level)) => (other, exactly(other_level)))
    spans[topic] = exactly(level)
    fact = Fact { text: "", spans }
    not claimed.any(one => fact.contradicts(one))
  })
}

test "QUITE and VERY each claim more" {
  expect true_at("THEY ARE WARM", warmth) == [1, 2, 3]
  expect true_at("THEY ARE QUITE WARM", warmth) == [2, 3]
  expect true_at("THEY ARE VERY WARM", warmth) == [3]
  expect true_at("THEY ARE VERY ITCHY", comfort) == [-3]
}

test "NOT leaves room in the middle" {
  expect true_at("THEY ARE NOT ITCHY", comfort) == [0, 1, 2, 3]
  expect true_at("THEY ARE NOT VERY WARM", warmth) == [-3, -2, -1, 0, 1, 2]
  expect true_at("THEY ARE NOT QUITE WARM", warmth) == [-3, -2, -1, 0]
  expect true_at("I DO NOT HATE THEM", liking) == [-1, 0, 1, 2, 3]
}

test "feelings share one scale" {
  expect true_at("I QUITE LIKE THEM", liking) == [1, 2, 3]
  expect true_at("I ALWAYS LIKE THEM", liking) == [1, 2, 3]
  expect true_at("I LIKE THEM VERY MUCH", liking) == [2, 3]
  expect true_at("I LOVE THEM", liking) == [2, 3]
  expect true_at("I LOVE THEM VERY MUCH", liking) == [3]
  expect true_at("I LOVE THEM DEARLY", liking) == [3]
  expect true_at("I HATE THEM", liking) == [-3, -2]
}

test "a deed's level is how often it's done" {
  expect true_at("I NEVER WEAR THEM", wearing) == [-3, -2, -1, 0]
  expect true_at("I WEAR THEM", wearing) == [1, 2, 3]
  expect true_at("I OFTEN WEAR THEM", wearing) == [2, 3]
  expect true_at("I ALWAYS WEAR THEM", wearing) == [3]
  expect true_at("I WILL ALWAYS WEAR THEM", wearing) == any_level
}

test "whoever can't do a thing at all can't do it enough" {
  praising = Topic.doing(:me, :praise, :socks, :ability)
  expect true_at("I CANNOT PRAISE THEM", praising) == [-3, -2, -1, 0]
  expect true_at("I CANNOT PRAISE THEM ENOUGH", praising) == [-3, -2, -1, 0, 1, 2]
}

test "thanks are no lie, even if a fact were to say that you never give them" {
  thanking = Topic.doing(:me, :thank, :aunt, :present)
  expect true_at("THANK YOU", thanking) == any_level
  expect true_at("THANK YOU VERY MUCH FOR THE SOCKS", thanking) == any_level
  expect true_at("I CANNOT THANK YOU ENOUGH", :doing(:me, :thank, :aunt, :ability)) == any_level
}

test "any other sentence with THANK is judged as a deed is" {
  thanking = Topic.doing(:me, :thank, :aunt, :present)
  expect true_at("I NEVER THANK YOU", thanking) == [-3, -2, -1, 0]
  expect true_at("EVERYONE THANKS YOU", thanking) == [1, 2, 3]
  expect true_at("I NEVER THANK YOU FOR THEM", thanking) == any_level
  expect true_at("I NEVER THANK YOU FOR THEM", :thanking_for(:me, :aunt, :socks, :present))
    == [-3, -2, -1, 0]
}

test "an adjective makes its claim even inside thanks" {
  expect true_at("THANK YOU FOR THE SOCKS", warmth) == any_level
  expect true_at("THANK YOU FOR THE WARM SOCKS", warmth) == [1, 2, 3]
}

test "a generality claims nothing about her socks, though an adjective on its subject does" {
  expect true_at("I LOVE WARM SOCKS", each(liking, warmth)) == any_level
  expect true_at("EVERYONE HATES SOCKS", liking) == any_level
  expect true_at("THE WARM SOCKS LOVE VERY WARM SOCKS", warmth) == [1, 2, 3]
}

test "a comparison only says which comes first" {
  hat: List<(Topic, Level)> = [(:quality(:hat, :comfort), -1)]
  expect true_at("THEY ARE AS SOFT AS YOUR HAT", comfort, hat) == [-1, 0, 1, 2, 3]
  expect true_at("THEY ARE MORE SOFT THAN YOUR HAT", comfort, hat) == [0, 1, 2, 3]
  expect true_at("THEY ARE NOT AS SOFT AS YOUR HAT", comfort, hat) == [-3, -2]
  expect true_at("THEY ARE AS ITCHY AS YOUR HAT", comfort, hat) == [-3, -2, -1]
  expect true_at("THEY ARE NOT AS ITCHY AS YOUR HAT", comfort, hat) == [0, 1, 2, 3]
}

test "a rival is another thing to like, or another liker" {
  expect true_at("I LIKE THEM MORE THAN THE CLOWN", liking, [(:liking(:me, :clown, :present), 1)])
    == [2, 3]
  expect true_at("I LIKE THEM AS MUCH AS YOU DO", liking, [(:liking(:aunt, :socks, :present), 1)])
    == [1, 2, 3]
  expect true_at("I LIKE YOU MORE THAN THE DOG", :liking(:me, :aunt, :present), [
    (:liking(:me, :dog, :present), 1),
  ]) == [2, 3]
}

test "EVERYONE and NOBODY include the writer and the dog" {
  expect true_at("EVERYONE LOVES THEM", liking) == [2, 3]
  expect true_at("NOBODY LOVES THEM", :liking(:dog, :socks, :present)) == [-3, -2, -1, 0, 1]
  expect true_at("NOBODY LIKES THEM MORE THAN I", liking, [(:liking(:dog, :socks, :present), 2)])
    == [2, 3]
}

test "WHENEVER claims nothing if its condition is never met, except in an aside" {
  text = "I LOVE THE WARM SOCKS WHENEVER I WEAR THEM"
  expect true_at(text, liking, [(wearing, 0)]) == any_level
  expect true_at(text, liking, [(wearing, 1)]) == [2, 3]
  expect true_at(text, warmth, [(wearing, 0)]) == [1, 2, 3]
}
