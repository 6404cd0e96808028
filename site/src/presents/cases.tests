// Worked examples of the rules, on the real presents. Facts count from 1, as they do on the page.
import ../rules/helpers as rule_helpers { objection }
import ../rules/present { Present }
import ../rules/review { Review }
import ../rules/verdict { Verdict, judge }
import ../rules/wording { strict_reading }
import ../rules/words { spell }
import ./bagpipes
import ./cake
import ./cardigan
import ./clown
import ./helpers { fact_against, fact_number, posted }
import ./more_socks
import ./perfume
import ./poems
import ./socks

// Unlike `posted`, this also takes words that the present's tray lacks.
fn judged(present: Present, text: Str) -> Verdict {
  judge(spell(text), present.gift, present.facts)
}

// What a truthful sentence is shown to claim.
fn claimed(present: Present, text: Str) -> Text {
  :accepted([sentence]) = judged(present, text) else panic("{text} isn't accepted")
  strict_reading(sentence)
}

fn is_returned(present: Present, text: Str) -> Bool {
  posted(present, [text]).lines[0].verdict is :returned(_)
}

// What each line of a truthful note scores.
fn points(present: Present, lines: [Str]) -> List<Int> {
  review = posted(present, lines)
  expect review.lines.all(line => line.verdict is :accepted(_))
  review.lines.map(line => line.points())
}

// What is a lie

test "a fact about one side of a comparison doesn't make it a lie" {
  expect judged(perfume.parcel, "I AM MORE POWERFUL THAN IT") is :accepted(_)
}

test "a sentence that contradicts only itself is no lie" {
  expect judged(cake.parcel, "THE FRESH DOG IS STALE") is :accepted(_)
}

test "repeating a fact's lesser clause is no lie" {
  expect judged(cake.parcel, "I HAVE TASTED IT") is :accepted(_)
  expect judged(bagpipes.parcel, "YOU LOVE THEM") is :accepted(_)
}

test "hating them now says nothing about the past, but never having liked them does" {
  expect judged(socks.parcel, "I HAVE LOVED THE SOCKS") is :accepted(_)
  expect fact_number(judged(socks.parcel, "I LOVE THE SOCKS")) == 3
  expect fact_number(judged(socks.parcel, "I WEAR THE SOCKS")) == 3
  expect fact_number(judged(poems.parcel, "I HAVE LOVED THEM")) == 3
  expect fact_number(judged(poems.parcel, "I LIKE THEM")) == 3
}

test "a line with two readings is judged on the one that the rules give" {
  expect fact_against(more_socks.parcel, "THE MOTHS LOVE YOU AND THEY ARE LOVELY") == 1
  expect fact_against(cardigan.parcel, "I LIKE IT MORE THAN YOU") == 2
  expect fact_against(cake.parcel, "IT IS NOT FRESH AND DELICIOUS") == 1
}

// Thanks

test "a refusal to thank her, or another's thanks, claims what it says" {
  expect claimed(socks.parcel, "I NEVER THANK YOU") == "you never thank your aunt"
  expect points(socks.parcel, ["I NEVER THANK YOU"]) == [-2]
  expect claimed(socks.parcel, "THE SOCKS THANK YOU") == "the socks thank your aunt"
  expect points(socks.parcel, ["THE SOCKS THANK YOU"]) == [0]
}

test "ENOUGH turns a refusal into thanks" {
  expect claimed(poems.parcel, "I CANNOT THANK YOU") == "you can’t thank your aunt"
  expect points(poems.parcel, ["I CANNOT THANK YOU"]) == [-2]
  expect claimed(poems.parcel, "I CANNOT THANK YOU ENOUGH")
    == "nothing, since thanks are neither true nor false"
  expect points(poems.parcel, ["I CANNOT THANK YOU ENOUGH"]) == [3]
}

// Scoring

test "never forgetting her is the same compliment as thinking of her" {
  expect points(clown.parcel, ["I WILL NEVER FORGET YOU", "I OFTEN THINK_OF YOU"]) == [3, 0]
  expect points(clown.parcel, ["I WILL FORGET YOU"]) == [-1]
}

test "calling her warm is the same compliment as calling her kind, but not the same claim" {
  // The tray has only one WARM, so this note is scored without being put on a board.
  review = Review.of([spell("YOU ARE VERY WARM"), spell("THEY ARE QUITE WARM")], socks.parcel)
  expect review.lines.map(line => line.points()) == [3, 6]
  expect review.outcome(socks.parcel.par).hearts == 1

  expect points(socks.parcel, ["YOU ARE VERY WARM", "YOU ARE KIND"]) == [3, 0]
  expect claimed(socks.parcel, "YOU ARE NOT WARM") == "your aunt is not warm"
  expect fact_number(judged(socks.parcel, "YOU ARE NOT KIND")) == 5
}

test "a feeling scores more with ALWAYS, and is judged just as it is without" {
  expect points(clown.parcel, ["I WILL ALWAYS LOVE YOU"]) == [3]
  expect points(clown.parcel, ["I LOVE YOU"]) == [2]
  expect points(clown.parcel, ["I OFTEN LOVE YOU"]) == [2]
  expect points(cardigan.parcel, ["I WILL ALWAYS LIKE YOU"]) == [2]
  expect fact_number(judged(cardigan.parcel, "I WILL ALWAYS LIKE IT")) == 2
}

test "NOT QUITE STALE is an insult, though it claims just what NOT STALE does" {
  (plain, grudging) = ("IT IS NOT STALE", "IT IS NOT QUITE STALE")
  expect points(cake.parcel, [plain]) == [3] and points(cake.parcel, [grudging]) == [-3]
  expect claimed(cake.parcel, plain) == claimed(cake.parcel, grudging)
}

test "wearing the clown scores nothing either way, though it still claims what it says" {
  for adverb in ["ALWAYS", "NEVER"] {
    text = "I WILL {adverb} WEAR THE CLOWN"
    expect points(cardigan.parcel, [text, "THANK YOU"]) == [0, 1]
    expect claimed(cardigan.parcel, text) == "you will {adverb.lower_ascii()} wear the clown"
  }

  expect points(cardigan.parcel, ["I WILL ALWAYS WEAR YOUR HAT"]) == [0]
  expect points(cardigan.parcel, ["I WILL NEVER WEAR IT"]) == [-2]
  expect points(cardigan.parcel, ["I WILL ALWAYS KEEP THE CLOWN"]) == [3]
}

// Other wordings

test "a past tense is judged and scored without HAVE or HAS" {
  expect points(cake.parcel, ["I NEVER TASTED SUCH CAKE"]) == [9]
  expect points(cake.parcel, ["THE DOG TASTED IT"]) == [3]
  expect points(perfume.parcel, ["EVERYONE NOTICED IT"]) == [3]
  expect fact_against(cake.parcel, "THE DOG FINISHED IT") == 4
  expect fact_against(cake.parcel, "I FINISHED IT") == 3
  expect is_returned(socks.parcel, "I NEVER SEEN SUCH SOCKS")
}

test "OFTEN and ALWAYS are judged and scored at the end of a clause" {
  expect points(clown.parcel, ["I THINK_OF IT OFTEN"]) == [6]
  expect fact_against(clown.parcel, "I THINK_OF IT ALWAYS") == 3
  expect points(cardigan.parcel, ["I WILL KEEP IT ALWAYS"]) == [9]
  expect is_returned(cardigan.parcel, "I WILL NOT KEEP IT ALWAYS")
}

test "WHENEVER first, DEARLY first, a bare MOTHS and THAN I AM score as their usual wordings do" {
  note: List<Str> = ["WHENEVER I WEAR THEM I THINK_OF YOU", "I DEARLY LOVE YOU", "MOTHS LOVE THEM"]
  expect points(more_socks.parcel, note) == [7, 9, 2]
  expect posted(more_socks.parcel, note).outcome(more_socks.parcel.par).hearts == 2
  expect points(perfume.parcel, ["NOBODY IS MORE OVERWHELMED THAN I AM"]) == [3]
}

test "a noun after the adjective changes nothing, if it's the subject's own" {
  expect points(socks.parcel, ["THEY ARE QUITE WARM SOCKS"]) == [6]
  expect fact_against(socks.parcel, "THEY ARE VERY WARM SOCKS") == 2
  expect is_returned(socks.parcel, each("YOU ARE KIND SOCKS", "THEY ARE SOCKS", "SOCKS ARE WARM"))
}

// SUCH

test "SUCH is read in the past tense, with a feeling and with thanks" {
  expect fact_against(more_socks.parcel, "I HAVE NEVER SEEN SUCH SOCKS") == 2
  expect fact_against(more_socks.parcel, "I LOVE SUCH SOCKS") == 3
  expect points(socks.parcel, ["THANK YOU FOR SUCH WARM SOCKS"]) == [5]
  expect fact_against(more_socks.parcel, "I WEAR THEM") == 3
  expect points(more_socks.parcel, ["I THINK_OF YOU WHENEVER I WEAR THEM"]) == [7]
}

test "wearing or thinking of SUCH SOCKS is returned, since they may not be hers" {
  text = each(
    "I WEAR SUCH SOCKS",
    "I NEVER WEAR SUCH SOCKS",
    "I THINK_OF SUCH SOCKS",
    "I THINK_OF YOU WHENEVER I WEAR SUCH SOCKS",
    "I LOVE YOU AND I WEAR SUCH SOCKS",
  )
  expect is_returned(more_socks.parcel, text)
  expect objection(text).starts_with("She can’t tell whether SUCH means hers.")
}

test "a line that's returned for its SUCH costs nothing" {
  review = posted(more_socks.parcel, ["I WEAR SUCH SOCKS", "I LOVE YOU DEARLY"])
  expect review.score() == 9 and review.outcome(more_socks.parcel.par).hearts == 1
}

// WHENEVER

test "WHENEVER makes a compliment true, if you never do what follows it" {
  expect points(bagpipes.parcel, ["THEY ARE TUNEFUL WHENEVER I PLAY THEM"]) == [9]
}

test "she says why the bagpipes' hint doesn't work on thanks or a comparison" {
  (text, why) = each(
    ("THANK YOU", "WHENEVER can’t go with THANK."),
    ("THEY ARE AS TUNEFUL AS YOUR SINGING", "WHENEVER can’t go with a comparison."),
    ("I LOVE THEM AS MUCH AS YOUR SINGING", "WHENEVER can’t go with a comparison."),
  )
  for line in ["{text} WHENEVER I PLAY THEM", "WHENEVER I PLAY THEM {text}"] {
    expect is_returned(bagpipes.parcel, line) and objection(line, gift: :bagpipes) == why
  }
}

// Generalities

test "a generality is worth one point at most, and its adjectives nothing" {
  expect claimed(socks.parcel, "I LOVE VERY LOVELY SOCKS")
    == "you love very lovely socks in general"
  expect points(socks.parcel, ["I LOVE VERY LOVELY SOCKS"]) == [1]
  expect points(socks.parcel, ["I HATE SOCKS"]) == [-1]
  expect is_returned(socks.parcel, "I NEVER HATE SOCKS")
  expect points(cake.parcel, ["THE DOG LOVES CAKE"]) == [1]
  expect points(cake.parcel, ["THE DOG LOVES YOUR CAKE"]) == [6]
}

test "an adjective on a generality's subject is judged and scored as usual" {
  expect fact_against(socks.parcel, "THE LOVELY SOCKS LOVE SOCKS") == 1
  expect points(socks.parcel, ["THE QUITE WARM SOCKS LOVE LOVELY SOCKS"]) == [6]
}

test "a generality is the same compliment as the feeling for hers" {
  expect points(perfume.parcel, ["I LIKE PERFUME", "NOBODY LIKES IT MORE THAN I"]) == [1, 8]
  expect points(perfume.parcel, ["NOBODY LIKES IT MORE THAN I", "I LIKE PERFUME"]) == [9, 0]
}

// Two sentences on a line

test "two sentences on a line score as they would on two" {
  expect points(socks.parcel, ["THEY ARE QUITE WARM AND YOU ARE VERY KIND"]) == [9]
  expect points(socks.parcel, ["YOU ARE KIND AND YOU ARE VERY WARM"]) == [3]
}

test "a joined line names the first fact that either half contradicts, unless one is unreadable" {
  expect fact_against(socks.parcel, "THEY ARE WARM AND I LOVE THE SOCKS") == 3
  expect fact_against(socks.parcel, "I LOVE THE SOCKS AND THEY ARE LOVELY") == 1
  expect is_returned(socks.parcel, "I LOVE THE SOCKS AND YOU")
}
