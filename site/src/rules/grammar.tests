import ./helpers { objection }
import ./words { spell, write_out }

fn read_socks(text: Str) -> Sentence { parse(spell(text), :socks) }

test "SUCH turns a question about the socks into one about socks like them" {
  never_seen = Deed { who: :me, tense: :perfect, frequency: :never, verb: :see, thing: :socks }
  expect read_socks("I HAVE NEVER SEEN THE SOCKS").remark == :deed(never_seen)
  expect read_socks("I HAVE NEVER SEEN SUCH SOCKS").remark
    == :deed(Deed { ..never_seen, tense: :precedent })
  expect read_socks("I LOVE SUCH SOCKS") == read_socks("I LOVE THE SOCKS")
}

fn is_unclear_whose(text: Str) -> Bool {
  objection(text).starts_with("She can’t tell whether SUCH means hers.")
}

fn magnet_for(verb: Verb, form: Form) -> Text { Word.verb(verb, form).text().replace(" ", "_") }

test "outside the past tense, an object with SUCH is hers after a feeling or THANK, or is returned" {
  (start, form): (Str, Form) = each(
    ("I", Form.base),
    ("I NEVER", Form.base),
    ("I DO NOT", Form.base),
    ("I WILL ALWAYS", Form.base),
    ("I CANNOT", Form.base),
    ("NOBODY", Form.third_person),
    ("SUCH SOCKS OFTEN", Form.base),
  )
  for verb in Verb.all {
    for sort in ["SOCKS", "VERY WARM SOCKS"] {
      clause = "{start} {magnet_for(verb, form)}"
      if verb is :like | :love | :hate | :thank {
        expect read_socks("{clause} SUCH {sort}") == read_socks("{clause} THE {sort}")
      } else {
        expect objection("{clause} THE {sort}") == "" and is_unclear_whose("{clause} SUCH {sort}")
        expect not fits_so_far(spell("{clause} SUCH"), :socks)
      }
    }
  }
}

test "in the past tense, every verb takes SUCH to mean others" {
  for verb in Verb.all {
    sentence = read_socks("I HAVE {magnet_for(verb, :participle)} SUCH SOCKS")
    expect sentence.remark is (:deed(deed) | :thanking(deed, _)) and deed.tense == :precedent
  }
}

test "a WHENEVER clause takes no SUCH, whatever the rest of the sentence does" {
  clause = "WHENEVER I {each("WEAR", "TASTE", "PLAY", "READ")} SUCH SOCKS"
  rest = each("I LOVE YOU", "THEY ARE WARM", "I HAVE SEEN SUCH SOCKS")
  expect is_unclear_whose("{rest} {clause}") and is_unclear_whose("{clause} {rest}")
}

test "SUCH means hers in a subject, in a rival and after FOR" {
  text = each(
    "SUCH SOCKS ARE WARM",
    "SUCH SOCKS WEAR YOU",
    "YOUR HAT IS AS WARM AS SUCH SOCKS",
    "I LIKE YOUR HAT MORE THAN SUCH SOCKS",
    "I WILL THANK YOU FOR SUCH WARM SOCKS",
  )
  expect read_socks(text) == read_socks(text.replace("SUCH", "THE"))
}

test "every adjective is kept, wherever it stands" {
  sentence = read_socks("THE VERY LOVELY SOCKS ARE QUITE WARM AND NOT ITCHY")
  expect sentence.remark
    == :description(Description { thing: :socks, degree: :quite, adjective: :warm })
  expect sentence.asides == [
    Description { thing: :socks, degree: :very, adjective: :lovely },
    Description { thing: :socks, is_negated: true, adjective: :itchy },
  ]

  expect read_socks("THEY ARE WARM AND SOFT AND LOVELY").asides.map(aside => aside.adjective)
    == [:soft, :lovely]
}

test "thanks need no subject" {
  thanks = Deed { who: :me, verb: :thank, thing: :aunt, extent: :very_much }
  expect read_socks("THANK YOU VERY MUCH FOR THEM").remark == :thanking(thanks, Thing.socks)
  expect read_socks("I THANK YOU") == read_socks("THANK YOU")
}

test "NOBODY is everyone, negated" {
  liking = Deed { who: :everyone, frequency: :never, verb: :like, thing: :socks }
  expect read_socks("NOBODY LIKES THEM MORE THAN I DO").remark
    == :preference(liking, Comparison { is_strict: true, rival: :me })
}

test "WHENEVER takes a use of the present" {
  expect read_socks("I THINK_OF YOU WHENEVER I WEAR THEM").condition
    == Deed { who: :me, verb: :wear, thing: :socks }
  expect read_socks("I WEAR THEM WHENEVER I THINK_OF YOU") fails Unreadable {
    at: 5,
    cause: :need(:use_of_gift),
  }

  expect read_socks("I LOVE YOU WHENEVER I WEAR YOUR HAT") fails Unreadable {
    at: 7,
    cause: :need(:gift),
  }
}

test "just four verbs can follow WHENEVER I" {
  taken = Verb.all.filter(verb => fits_so_far(spell("WHENEVER I {magnet_for(verb, :base)}"), :cake))
  expect taken == [:wear, :taste, :play, :read]
}

test "READ is both a base form and a participle" {
  _ = parse(spell("I READ THEM"), :poems)
  _ = parse(spell("I HAVE READ THEM"), :poems)
}

test "a past tense stands for HAVE or HAS, if the magnet spells it and there's no NOT" {
  expect read_socks("I NEVER PLAYED SUCH SOCKS") == read_socks("I HAVE NEVER PLAYED SUCH SOCKS")
  expect read_socks("NOBODY KEPT THEM") == read_socks("NOBODY HAS KEPT THEM")
  expect read_socks("THE DOG READ THEM") == read_socks("THE DOG HAS READ THEM")
  expect read_socks("I READ THEM") == read_socks("I DO READ THEM")
  expect read_socks("I NOT KEPT THEM") fails Unreadable { at: 1, cause: :need(:verb) }
  expect read_socks("I DO KEPT THEM") fails Unreadable { at: 2, cause: :need(:other_form) }
  expect read_socks("I WILL KEPT THEM") fails Unreadable { at: 2, cause: :need(:other_form) }
  for verb in ["SEEN", "WORN", "FORGOTTEN"] {
    expect read_socks("I {verb} THEM") fails Unreadable { at: 1, cause: :need(:other_form) }
  }
}

test "WHENEVER may come first, but still takes no list, comparison, thanks or second WHENEVER" {
  expect read_socks("WHENEVER I WEAR THE WARM SOCKS I LOVE YOUR SOFT HAT")
    == read_socks("I LOVE YOUR SOFT HAT WHENEVER I WEAR THE WARM SOCKS")

  first = "WHENEVER I WEAR THEM"
  expect read_socks(first) fails Unreadable { at: 4, cause: :need(:subject) }
  expect read_socks("{first} THEY ARE WARM AND SOFT") fails Unreadable {
    at: 7,
    cause: :need(:full_stop),
  }

  expect read_socks("{first} THEY ARE AS WARM AS YOU") fails Unreadable {
    at: 6,
    cause: :limit(:whenever_with_comparison),
  }

  expect read_socks("{first} I LIKE IT MORE THAN YOU") fails Unreadable {
    at: 7,
    cause: :limit(:whenever_with_comparison),
  }

  expect read_socks("{first} THANK YOU") fails Unreadable {
    at: 4,
    cause: :limit(:whenever_with_thank),
  }

  expect read_socks("{first} I THANK YOU") fails Unreadable {
    at: 5,
    cause: :limit(:whenever_with_thank),
  }

  expect read_socks("{first} I LOVE YOU {first}") fails Unreadable {
    at: 7,
    cause: :need(:full_stop),
  }
}

// The words from the first one that doesn't fit.
fn left_unread(text: Str) -> Text {
  _ = read_socks(text) catch problem { return write_out(spell(text)[problem.at..]) }
  panic("she can read {text}")
}

test "OFTEN or ALWAYS may end its clause, straight after the object, if it could precede the verb" {
  expect read_socks("I DEARLY LOVED YOU ALWAYS WHENEVER I WEAR THEM")
    == read_socks("I HAVE ALWAYS LOVED YOU DEARLY WHENEVER I WEAR THEM")
  expect read_socks("I THANK YOU OFTEN") == read_socks("I OFTEN THANK YOU")
  expect left_unread("I LOVE YOU ALWAYS VERY MUCH") == "VERY MUCH"
  expect left_unread("I LIKE THEM OFTEN MORE THAN YOU") == "MORE THAN YOU"
  expect left_unread("I THANK YOU OFTEN FOR THEM") == "FOR THEM"
  for start in [
    "I NEVER WEAR THEM", "NOBODY WEARS THEM", "I CANNOT WEAR THEM", "I OFTEN WEAR THEM",
    "I QUITE LIKE THEM", "I LOVE YOU DEARLY", "THANK YOU", "I THANK YOU FOR THEM",
    "I LIKE THEM MORE THAN YOU", "I LOVE YOU WHENEVER I WEAR THEM", "THEY ARE WARM",
  ] {
    expect left_unread("{start} ALWAYS") == "ALWAYS"
  }
}

test "DEARLY may come straight before LOVE, if it could come after the object" {
  expect read_socks("THE DOG DEARLY LOVES YOU") == read_socks("THE DOG LOVES YOU DEARLY")
  expect read_socks("I DEARLY LIKE YOU") fails Unreadable { at: 2, cause: :need(:love) }
  expect left_unread("I DEARLY NEVER LOVE YOU") == "NEVER LOVE YOU"
  expect left_unread("I CANNOT DEARLY LOVE YOU ENOUGH") == "ENOUGH"
  for ending in ["DEARLY", "VERY MUCH", "MORE THAN THE DOG"] {
    expect left_unread("I DEARLY LOVE YOU {ending}") == ending
  }
}

test "only a comparison of adjectives may end in I AM" {
  expect read_socks("YOU ARE AS KIND AS I AM") == read_socks("YOU ARE AS KIND AS I")
  expect left_unread("I AM AS KIND AS YOU AM") == "AM"
  expect left_unread("NOBODY LIKES THEM MORE THAN I AM") == "AM"
}

test "MOTHS needs no THE, but only as the whole subject" {
  expect read_socks("MOTHS ARE KIND") == read_socks("THE MOTHS ARE KIND")
  expect left_unread("KIND MOTHS LOVE THEM") == "KIND MOTHS LOVE THEM"
  expect left_unread("I LOVE MOTHS") == "MOTHS"
  expect left_unread("I LOVE THEM MORE THAN MOTHS DO") == "MOTHS DO"
}

test "a description may have its subject's own noun after the last adjective" {
  expect read_socks("THEY ARE WARM AND NOT ITCHY SOCKS")
    == read_socks("THEY ARE WARM AND NOT ITCHY")
  for start in [
    "THE CAKE IS", "THE PERFUME IS", "THE POEMS ARE", "THE BAGPIPES ARE", "YOUR SINGING IS",
  ] {
    noun = start.words().list()[1]
    expect read_socks("{start} LOVELY {noun}") == read_socks("{start} LOVELY")
  }

  expect left_unread("THEY ARE WARM SOCKS AND SOFT") == "AND SOFT"
  expect left_unread("THEY ARE WARM CAKE") == "CAKE"
  expect left_unread("YOUR HAT IS WARM HAT") == "HAT"
  expect left_unread("MOTHS ARE KIND MOTHS") == "MOTHS"
  expect left_unread("THEY ARE AS WARM SOCKS AS YOU") == "SOCKS AS YOU"
  expect left_unread("THEY ARE AS WARM AS YOU SOCKS") == "SOCKS"
}

test "six nouns may be liked, loved or hated in general" {
  noun = each("SOCKS", "CAKE", "PERFUME", "POEMS", "BAGPIPES", "SINGING")
  sentence =
    read_socks("I {each("LIKE", "LOVED", "WILL HATE")} {each("", "VERY WARM SOFT")} {noun}")
  expect sentence.remark is :generality(deed, _) and [Word.noun(deed.thing)] == spell(noun)
  expect sentence.asides == []
}

test "nothing else is a generality" {
  expect read_socks("I WEAR SOCKS") fails Unreadable { at: 2, cause: :need(:object) }
  expect read_socks("I LOVE HAT") fails Unreadable { at: 2, cause: :need(:object) }
  expect read_socks("I LOVE WARM HAT") fails Unreadable { at: 3, cause: :need(:sort) }
  expect left_unread("THANK YOU FOR SOCKS") == "SOCKS"
  expect left_unread("I LOVE YOU MORE THAN SOCKS") == "SOCKS"
}

test "a generality takes no denial, ALWAYS, comparison or WHENEVER" {
  sort = each("SOCKS", "WARM SOCKS")
  for start in [
    "I NEVER HATE", "I DO NOT HATE", "I CANNOT LOVE", "NOBODY HATES",
    "I ALWAYS LOVE", "WHENEVER I WEAR THEM I LOVE",
  ] {
    expect read_socks("{start} {sort}") fails Unreadable { cause: :need(:particular), .. }
  }

  for ending in ["ALWAYS", "MORE THAN YOU", "AS MUCH AS YOU", "WHENEVER I WEAR THEM"] {
    expect read_socks("I LOVE SOCKS {ending}") fails Unreadable {
      at: 3,
      cause: :need(:general_stop),
    }

    expect read_socks("I LOVE SOCKS DEARLY {ending}") fails Unreadable {
      at: 4,
      cause: :need(:general_stop),
    }
  }
}

test "the grammar says where it gave up, and why" {
  expect read_socks("") fails Unreadable { at: 0, cause: :need(:subject) }
  expect read_socks("SOCKS VERY I") fails Unreadable { at: 0, cause: :need(:subject) }
  expect read_socks("THE SOCKS ARE VERY") fails Unreadable { at: 4, cause: :need(:adjective) }
  expect read_socks("THE SOCKS IS WARM") fails Unreadable { at: 2, cause: :need(:other_form) }
  expect read_socks("THE DOG LOVE THEM") fails Unreadable { at: 2, cause: :need(:other_form) }
  expect read_socks("I SEEN THEM") fails Unreadable { at: 1, cause: :need(:other_form) }
  expect read_socks("I NOT LOVE THEM") fails Unreadable { at: 1, cause: :need(:verb) }
  expect read_socks("I QUITE WEAR THEM") fails Unreadable { at: 2, cause: :need(:feeling) }
  expect read_socks("I LOVE YOUR DOG") fails Unreadable { at: 3, cause: :need(:her_thing) }
  expect read_socks("I LOVE YOU WARM") fails Unreadable { at: 3, cause: :need(:full_stop) }
  expect read_socks("NOBODY HAS NEVER SEEN THEM") fails Unreadable { at: 2, cause: :need(:verb) }
  expect read_socks("THEY ARE AS WARM AS THE SOCKS") fails Unreadable {
    at: 6,
    cause: :need(:rival),
  }
}

test "a sentence is returned if one of its words would have to be ignored or guessed at" {
  expect read_socks("NOBODY IS KIND AND LOVELY") fails Unreadable {
    at: 3,
    cause: :need(:full_stop),
  }

  expect read_socks("NOBODY CANNOT LOVE THEM") fails Unreadable { at: 1, cause: :need(:verb) }
  expect read_socks("THEY ARE AS VERY WARM AS YOU") fails Unreadable {
    at: 3,
    cause: :need(:adjective),
  }

  expect read_socks("I LIKE IT VERY MUCH MORE THAN YOU") fails Unreadable {
    at: 5,
    cause: :need(:full_stop),
  }

  expect read_socks("I HAVE LOVED THEM ENOUGH") fails Unreadable { at: 4, cause: :need(:full_stop) }
  expect read_socks("I LIKE THEM MORE THAN I") fails Unreadable { at: 5, cause: :need(:rival) }
  expect read_socks("I HAVE SEEN SUCH MOTHS") fails Unreadable { at: 4, cause: :need(:gift) }
}

fn read_line(text: Str) -> List<Sentence> { parse_line(spell(text), :socks) }

test "AND joins two sentences, and either may have a list of its own" {
  expect read_line("THEY ARE WARM AND SOFT") == [read_socks("THEY ARE WARM AND SOFT")]
  expect read_line("THEY ARE WARM AND SOFT AND YOU ARE KIND AND NOT DULL")
    == [read_socks("THEY ARE WARM AND SOFT"), read_socks("YOU ARE KIND AND NOT DULL")]
}

test "the grammar says where it gave up on a joined line, and why" {
  expect read_line("I LOVE AND THANK YOU") fails Unreadable { at: 2, cause: :need(:object) }
  expect read_line("AND THANK YOU") fails Unreadable { at: 0, cause: :need(:subject) }
  expect read_line("THANK YOU AND") fails Unreadable { at: 3, cause: :need(:sentence) }
  expect read_line("THEY ARE WARM AND") fails Unreadable { at: 4, cause: :need(:continuation) }
  expect read_line("THEY ARE WARM AND VERY") fails Unreadable { at: 5, cause: :need(:adjective) }
  expect read_line("NOBODY IS KIND AND LOVELY") fails Unreadable { at: 4, cause: :need(:sentence) }
  expect read_line("I LOVE THE SOCKS AND YOU") fails Unreadable { at: 6, cause: :need(:verb) }
  expect read_line("THANK YOU AND THANK YOU AND THANK YOU") fails Unreadable {
    at: 5,
    cause: :need(:full_stop),
  }
}

test "a line with both AND and WHENEVER is returned for that, whatever else is wrong" {
  lines: List<(Str, Int)> = [
    ("THANK YOU AND I LOVE YOU WHENEVER I WEAR THEM", 6),
    ("I LOVE YOU WHENEVER I WEAR THEM AND THANK YOU", 7),
    ("THANK YOU AND WHENEVER I WEAR THEM I LOVE YOU", 3),
    ("THEY ARE WARM AND SOFT WHENEVER I WEAR THEM", 5),
    ("WHENEVER I WEAR THEM THEY ARE WARM AND SOFT", 7),
    ("I I AND WHENEVER", 1),
  ]

  for (text, misfit) in lines {
    expect read_line(text) fails Unreadable { cause: :limit(:whenever_with_and), .. }
    _ = read_line(text) catch problem { expect problem.at == misfit }
  }
}

expect fits_so_far(spell("I HAVE NEVER"), :socks)
expect fits_so_far(spell("THANK YOU"), :socks)
expect not fits_so_far(spell("I HAVE SOCKS"), :socks)

test "any words at all are either read, or refused at the first that doesn't fit" (
  words: List<Word>,
  gift: Thing,
) {
  _ = parse_line(words, gift) catch problem {
    expect problem.at <= words.size
    expect fits_so_far(words[..problem.at], gift)
  }
}
