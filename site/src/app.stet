import ./chosen
import ./drafts
import ./posting
import ./progress
import ./recital
import ./rules/records
import ./views/brief { Facts, Hopes }
import ./views/help { Help }
import ./views/magnet { MagnetInHand }
import ./views/masthead { Masthead }
import ./views/note { Note }
import ./views/parlour { Parlour }
import ./views/photos { Gift, Portrait }
import ./views/tray { Tray }
import ./voice { BrowserSpeaker, Speaker }
import ./hand

with Speaker = BrowserSpeaker {}

// No handler enters a score except by posting the note.
claim never uses records.Records.enter except [posting.post]

// Hearts once won are kept. Only these four functions save anything, each in its own slot, and
// `progress.record` can only raise a score. Don't list a control here, as it could then save
// anything.
claim never uses Storage except [
  Storage.get,
  progress.record,
  chosen.save,
  drafts.save,
  voice.save_muted,
]

view Page() {
  // No finger scrolls the page while a magnet is in hand.
  <div
    class="door light"
    on.keydown.escape={hand.let_go()}
    on.touchmove={if hand.held is not none { event.prevent_default() }}
  >
    <Masthead/>
    <main>
      <div class="evidence"><Gift/><Facts/></div>
      <div class="audience"><Portrait/><Hopes/><Help/></div>
      <div class="desk"><Note/><Tray/></div>
    </main>
    <MagnetInHand/>
    if recital.current is some(reading) { <Parlour reading={reading}/> }
  </div>
}
