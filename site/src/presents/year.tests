// What has to be true of every present. cases.tests has the worked examples of each rule.
import ../rules/words { spell }
import ./helpers { fact_against }

test "every tray can spell a truthful note that meets every hope and earns every heart" {
  for present in presents {
    board = Board.spelling(present.answer, present.tray) else panic("{present.name} lacks a magnet")
    review = Review.of(board.note(), present)
    expect review.lines.all(line => line.verdict is :accepted(_))
    expect present.hopes.all(hope => review.has_praised(hope.theme))
    expect review.score() == present.par
    expect review.outcome(present.par) == :overjoyed
  }
}

test "an unreadable line changes nothing, wherever it's put in a note" {
  present = presents[each(0..presents.size)]
  at = each(0..=present.answer.size)
  var note = copy present.answer
  note.insert(at, present.answer[each(0..present.answer.size)] + spell("NEVER"))
  (plain, padded) = (Review.of(present.answer, present), Review.of(note, present))
  expect padded.lines[at].verdict is :returned(_)
  expect padded.lines[..at] + padded.lines[at + 1..] == plain.lines
  expect padded.score() == plain.score() and padded.outcome(present.par) == :overjoyed
}

test "every tray has NEVER, VERY and QUITE" {
  for present in presents {
    expect spell("NEVER VERY QUITE").all(word => present.tray.has(word))
  }
}

test "every tray has one AND" {
  for present in presents {
    expect present.tray.count(word => word is :particle(:and)) == 1
  }
}

test "each present's tempting lies are caught by the fact that a reader would point to" {
  lies: List<List<(Text, Int)>> = [
    [
      ("THANK YOU FOR THE LOVELY SOCKS", 1),
      ("THEY ARE VERY WARM", 2),
      ("I HAVE WORN THE SOCKS", 3),
      ("I HAVE SEEN SUCH SOCKS", 4),
      ("I HAVE WORN SUCH SOCKS", 4),
      ("I HATE YOU", 5),
    ],
    [
      ("IT IS DELICIOUS", 1),
      ("I HAVE FINISHED SUCH CAKE", 1),
      ("IT IS FRESH", 2),
      ("I HAVE FINISHED IT", 3),
      ("THE DOG NEVER LOVES IT", 4),
    ],
    [
      ("IT IS LOVELY", 1),
      ("I WILL LOVE IT", 2),
      ("I ALWAYS THINK_OF IT", 3),
      ("I WILL KEEP IT", 4),
      ("I WILL FORGET IT", 5),
    ],
    [
      ("IT IS MORE ELEGANT THAN YOUR HAT", 1),
      ("I LIKE IT", 2),
      ("I WILL WEAR IT", 3),
      ("I WILL NOT KEEP IT", 4),
    ],
    [
      ("IT IS FRAGRANT", 1),
      ("I LIKE IT MORE THAN YOU", 2),
      ("NOBODY HAS NOTICED IT", 3),
      ("I AM VERY OVERWHELMED", 4),
      ("EVERYONE IS DELIGHTED", 5),
    ],
    [
      ("THEY ARE NOT DULL", 1),
      ("I HAVE STOPPED_READING THEM", 2),
      ("I HAVE LOVED THEM", 3),
      ("I PRAISE THEM", 4),
      ("YOU ARE BRILLIANT", 5),
    ],
    [
      ("I LOVE THE TUNEFUL BAGPIPES WHENEVER I PLAY THEM", 1),
      ("I LOVE YOUR SINGING", 2),
      ("I OFTEN PLAY THEM", 3),
      ("THE VICAR NEVER TALKS_ABOUT THEM", 4),
    ],
    [
      ("THEY ARE AS LOVELY AS YOU", 1),
      ("I HAVE NEVER SEEN SUCH SOCKS", 2),
      ("I WEAR THEM", 3),
      ("I NEVER THINK_OF YOU", 4),
    ],
  ]

  for at, present in presents {
    for (text, number) in lies[at] { expect (text, fact_against(present, text)) == (text, number) }
  }
}
