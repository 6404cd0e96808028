import ./views/brief { Facts, Hopes }
import ./views/note { Note }
import ./views/tray { Tray }

view Page() {
  <div class="door light">
    <main>
      <div class="evidence"><Facts/></div>
      <div class="audience"><Hopes/></div>
      <div class="desk"><Note/><Tray/></div>
    </main>
  </div>
}
