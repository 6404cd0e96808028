// The aunt's voice, which is the browser's own if it has one. All that she says is also shown.
import browser
import storage

pub port Speaker {
  say(text: Str)
  hush()
  is_busy() -> Bool
}

live mute_setting = storage.slot("muted", false)
pub live is_muted = @mute_setting.value

pub fn toggle_mute() {
  save_muted(not @is_muted)
  Speaker.hush()
}

fn save_muted(muted: Bool) { @mute_setting.set(muted) }

pub fn speak(text: Str) {
  if not @is_muted { Speaker.say(text) }
}

// This gives up after a few seconds, since some browsers never say that they've finished.
pub fn finish_speaking() {
  for _ in 0..30 {
    if not Speaker.is_busy() { return }
    await sleep(100ms)
  }
}

// The names of British women's voices, on the common systems.
const likely_aunts: List<Text> = [
  "Female", "Martha", "Kate", "Serena", "Hazel", "Susan", "Sonia", "Libby",
]

pub data BrowserSpeaker {}

pub BrowserSpeaker is Speaker {
  fn say(self, text: Str) {
    synthesis = synthesizer() else return
    utterance = SpeechSynthesisUtterance(text)
    utterance.lang = "en-GB"
    utterance.pitch = 1.25
    utterance.rate = 0.95
    utterance.voice = synthesis.get_voices().first_where(sounds_like_an_aunt)
    synthesis.speak(utterance)
  }

  fn hush(self) {
    if synthesizer() is some(synthesis) { synthesis.cancel() }
  }

  fn is_busy(self) -> Bool { synthesizer()?.speaking else false }
}

fn synthesizer() -> SpeechSynthesis? {
  if window.supports("speechSynthesis") { window.speech_synthesis } else { none }
}

fn sounds_like_an_aunt(voice: SpeechSynthesisVoice) -> Bool {
  voice.lang == "en-GB" and likely_aunts.any(name => voice.name.contains(name))
}
