// The browser's speech, behind a port so that a test can listen to it.
import browser

pub port Voice {
  say(words: Str)
  stop()
}

pub data BrowserVoice {}

pub BrowserVoice is Voice {
  fn say(self, words: Str) {
    if not window.supports("speechSynthesis") { return }
    speech = SpeechSynthesisUtterance(words)
    speech.lang = "en-GB"
    speech.pitch = 1.4
    window.speech_synthesis.speak(speech)
  }

  fn stop(self) {
    if window.supports("speechSynthesis") { window.speech_synthesis.cancel() }
  }
}
