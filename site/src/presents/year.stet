// A year of presents. Each one teaches another way to be truthful and misleading.
import ../rules/board { Board }
import ../rules/present { Present }
import ../rules/review { Review }
import ./bagpipes
import ./cake
import ./cardigan
import ./clown
import ./more_socks
import ./perfume
import ./poems
import ./socks

pub const presents: List<Present> = [
  socks.parcel,
  cake.parcel,
  clown.parcel,
  cardigan.parcel,
  perfume.parcel,
  poems.parcel,
  bagpipes.parcel,
  more_socks.parcel,
]

pub fn present_with(id: Str) -> read Present? { presents.first_where(one => one.id == id) }

// This is none for the year's last present.
pub fn id_after(present: Present) -> Text? {
  at = presents.find_where(one => one.id == present.id) else panic("{present.id} isn't in the year")
  presents.get(at + 1)?.id
}

// Notes and hearts are saved by id, so no two presents may share one.
claim are_ids_distinct

const are_ids_distinct = Set.of(presents.map(present => present.id)).size == presents.size

// Every tray permits a truthful note, and one that leaves her overjoyed.
claim is_every_tray_winnable

const is_every_tray_winnable = presents.all(is_winnable)

fn is_winnable(present: Present) -> Bool {
  board = Board.spelling(present.answer, present.tray) else return false
  review = Review.of(board.note(), present)
  board.note() == present.answer and review.outcome(present.par) == :overjoyed
}
