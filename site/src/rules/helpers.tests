import ./unreadable { trouble }
import ./verdict { judge }
import ./words { Thing, spell }

// Why a line is returned, as the page puts it. This is empty if she can read the line.
pub fn objection(text: Str, gift: Thing = :socks) -> Text {
  :returned(problem) = judge(spell(text), gift, []) else return ""
  trouble(problem, spell(text))
}
