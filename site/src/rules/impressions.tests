import ./grammar { parse }
import ./words { spell }

fn heard(text: Str, gift: Thing = :socks) -> List<(Theme, Int)> {
  impressions(parse(spell(text), gift))
    .map(impression => (impression.theme, Int(impression.flattery)))
}

test "she hears the highest praise in sentences that hold none" {
  expect heard("I HAVE NEVER SEEN SUCH SOCKS") == [(:virtue(:socks, :looks), 3)]
  expect heard("THEY ARE VERY STRIKING") == [(:virtue(:socks, :looks), 3)]
  expect heard("NOBODY LIKES THEM MORE THAN I") == [(:fondness(:socks), 3)]
  expect heard("I WILL NEVER FORGET THEM") == [(:keepsake(:socks), 3)]
  expect heard("I CANNOT PRAISE THEM ENOUGH", :poems) == [(:virtue(:poems, :wit), 3)]
}

test "fuller thanks please her more" {
  expect heard("THANK YOU") == [(:gratitude, 1)]
  expect heard("THANK YOU FOR THE DOG") == [(:gratitude, 1)]
  expect heard("THANK YOU FOR THE SOCKS") == [(:gratitude, 2)]
  expect heard("THANK YOU VERY MUCH FOR THEM") == [(:gratitude, 3)]
  expect heard("I CANNOT THANK YOU ENOUGH FOR THEM") == [(:gratitude, 3)]
  expect heard("I CANNOT THANK YOU FOR THEM") == [(:gratitude, -2)]
}

test "denying a fault is faint praise, and the blunt truth is an insult" {
  expect heard("THEY ARE NOT ITCHY") == [(:virtue(:socks, :comfort), 1)]
  expect heard("THEY ARE NOT VERY ITCHY") == [(:virtue(:socks, :comfort), -1)]
  expect heard("THEY ARE QUITE HIDEOUS") == [(:virtue(:socks, :looks), -2)]
  expect heard("I DO NOT HATE THEM") == [(:fondness(:socks), 1)]
  expect heard("I HATE THEM") == [(:fondness(:socks), -2)]
  expect heard("I HAVE NEVER WORN THEM") == [(:use(:socks), -2)]
}

test "forgetting her is scored as forgetting a present is, under thinking of her" {
  start = each("I", "I OFTEN", "I DO NOT", "I CANNOT", "I WILL", "I WILL NEVER", "I WILL ALWAYS")
  [(_, flattery)] = heard("{start} FORGET THEM") else panic("she should hear one thing")
  expect heard("{start} FORGET YOU") == [(:thoughts(:aunt), flattery)]
  expect heard("{start} FORGET YOUR HAT") == [] and heard("{start} KEEP YOU") == []
}

test "WARM, said of her, is heard as KIND" {
  text = each(
    "YOU ARE WARM",
    "YOU ARE QUITE WARM",
    "YOU ARE NOT WARM",
    "YOU ARE NOT VERY WARM",
    "YOU ARE LOVELY AND VERY WARM",
    "NOBODY IS AS WARM AS YOU",
  )
  expect heard(text) == heard(text.replace("WARM", "KIND"))
  expect heard(text).any(((theme, _)) => theme == :virtue(:aunt, :kindness))
}

test "her warmth and the socks' can't be compared" {
  expect heard("YOU ARE AS WARM AS THE SOCKS") == []
  expect heard("THEY ARE AS WARM AS YOU") == []
  expect heard("THEY ARE AS WARM AS YOUR HAT") == [(:virtue(:socks, :warmth), 2)]
}

test "ALWAYS makes a feeling sound a point stronger, up to 3 either way, and OFTEN doesn't" {
  feelings: List<(Str, Int, Int)> = [
    ("LIKE YOU", 1, 2), ("LIKE YOU VERY MUCH", 2, 3),
    ("LOVE YOU", 2, 3), ("LOVE YOU DEARLY", 3, 3),
    ("HATE YOU", -2, -3), ("HATE YOU VERY MUCH", -3, -3),
  ]

  for (feeling, plain, lasting) in feelings {
    expect heard("I {feeling}") == [(:fondness(:aunt), plain)]
    expect heard("I OFTEN {feeling}") == [(:fondness(:aunt), plain)]
    expect heard("I ALWAYS {feeling}") == [(:fondness(:aunt), lasting)]
    expect heard("THE DOG WILL ALWAYS {feeling}") == [(:popularity(:aunt), lasting)]
  }
}

test "ALWAYS adds nothing to a comparison" {
  expect heard("I ALWAYS LIKE THEM AS MUCH AS YOUR HAT") == [(:fondness(:socks), 2)]
  expect heard("I ALWAYS HATE THEM AS MUCH AS YOUR HAT") == [(:fondness(:socks), -2)]
}

test "a comparison needs a rival that she admires" {
  expect heard("THEY ARE AS LOVELY AS YOUR HAT") == [(:virtue(:socks, :looks), 2)]
  expect heard("I LIKE THEM MORE THAN THE CLOWN") == [(:fondness(:socks), 3)]
  expect heard("THEY ARE AS LOVELY AS THE MOTHS") == []
  expect heard("I LIKE THEM MORE THAN THE DOG DOES") == []
}

test "one sentence can make several impressions" {
  expect heard("THE DOG LOVES THE WARM SOCKS WHENEVER I WEAR THEM")
    == [(:popularity(:socks), 2), (:virtue(:socks, :warmth), 1), (:use(:socks), 2)]
}

// Each present, and all the ways to use it.
const ways_to_use: List<(Thing, List<Verb>)> = [
  (:socks, [:wear]),
  (:cake, [:taste, :finish]),
  (:clown, []),
  (:cardigan, [:wear]),
  (:perfume, [:wear]),
  (:poems, [:read, :stop_reading, :finish]),
  (:bagpipes, [:play]),
]

test "using a present counts, for or against, just when that's a way to use it" {
  expect ways_to_use.map(((thing, _)) => thing) == Thing.all.filter(thing => thing.role == :gift)
  (gift, ways) = ways_to_use[each(0..ways_to_use.size)]
  for verb in [Verb.wear, :taste, :finish, :play, :read, :stop_reading] {
    deed = "{verb.name} the {gift.name}".upper_ascii()
    for start in ["I", "I NEVER", "I CANNOT", "I WILL ALWAYS", "THE DOG WILL", "NOBODY WILL"] {
      // It makes no difference which present the note is about.
      for about in [gift, :cardigan] {
        expect (deed, heard("{start} {deed}", about).is_empty()) == (deed, not ways.has(verb))
      }
    }

    if verb is :finish | :stop_reading { continue }
    expect (deed, heard("THE DOG IS KIND WHENEVER I {deed}", gift).is_empty())
      == (deed, not ways.has(verb))
  }
}

test "nonsense makes no impression" {
  expect heard("THE SOCKS ARE KIND") == []
  expect heard("YOU ARE TUNEFUL") == []
  expect heard("THE SOCKS LOVE YOU") == []
  expect heard("I HAVE WORN YOU") == []
  expect heard("NOBODY IS MORE FRAGRANT THAN IT", :perfume) == []
}
