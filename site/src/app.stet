import ./game
import ./recital
import ./rules/records
import ./views/brief { Facts, Hopes }
import ./views/help { Help }
import ./views/magnet { MagnetInHand }
import ./views/masthead { Masthead }
import ./views/note { Note }
import ./views/parlour { Parlour }
import ./views/photos { Gift, Portrait }
import ./views/tray { Tray }
import ./voice { BrowserSpeaker, Speaker }
import ./hand

with Speaker = BrowserSpeaker {}

// No handler enters a score except by posting the note.
claim never uses records.Records.enter except [game.post]

view Page() {
  <div class="door light" on.keydown.escape={hand.let_go()}>
    <Masthead/>
    <main>
      <div class="evidence"><Gift/><Facts/></div>
      <div class="audience"><Portrait/><Hopes/><Help/></div>
      <div class="desk"><Note/><Tray/></div>
    </main>
    <MagnetInHand/>
    if recital.current is some(reading) { <Parlour reading={reading}/> }
  </div>
}
