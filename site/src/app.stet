// A button accordion, with a coach that plans its pushes and pulls.
import widgets/toasts
import ./rules/tuning { Tuning }
import ./state/input
import ./state/player
import ./state/settings
import ./state/speaker
import ./views/accordion { Accordion }
import ./views/advice { Advice }
import ./views/coach { Coach }
import ./views/editor { Editor }
import ./views/fingerboard { Fingerboard }
import ./views/readout { Readout }
import ./views/tips { Tips }

with speaker.Audio = speaker.BrowserAudio {}

view Page() {
  <main
    class="dark"
    on.keydown={
      speaker.wake()
      if event.key == "Escape" { player.stop() } else { input.key_down(event) }
    }
    on.keyup={input.key_up(event)}
    on.pointerup={speaker.wake()}
  >
    <Masthead/>
    <section
      id="instrument"
      tabindex="-1"
      aria-label="The squeezebox"
      on.pointerdown={if not event.touch { speaker.wake() }}
    >
      <div class="stage"><Accordion/><Readout/></div>
      <Advice/>
      <Fingerboard/>
    </section>
    <Coach/>
    <Editor/>
    <Tips/>
    <toasts.ToastList/>
  </main>
}

view Masthead() {
  <header>
    <h1><span class="push">"Push"</span>" and "<span class="pull">"Pull"</span>" Squeezebox"</h1>
    <div class="segmented" role="group" aria-label="Box">
      for tuning in Tuning.all {
        <button
          title={tuning.about}
          aria-pressed={tuning == settings.tuning}
          on.click={settings.choose_tuning(tuning)}
        >
          {tuning.title}
        </button>
      }
    </div>
  </header>
}
