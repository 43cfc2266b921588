// The Dish Rack Almanac: an evening of drying dishes, and the rhythms in their drips.
import widgets/toasts
import widgets/tooltips
import ./controls { Controls, EveningSlider }
import ./felt
import ./hand/doubles
import ./keys
import ./masthead { Masthead }
import ./panel/panel { Panel }
import ./preview
import ./scene/scene { Scene }
import ./sound/speaker { BrowserSpeaker, Speaker }
import ./state/arranging
import ./state/screen
import ./timeline/timeline { Timeline }

with Speaker = BrowserSpeaker {}

view Page() {
  <main
    class="page light"
    class.previewing={arranging.is_previewing}
    style.max-width="{screen.page_width}px"
    on.keydown={keys.press(event)}
    on.mousedown={doubles.begin_click(event)}
  >
    <felt.Pens/>
    <Masthead/>
    <Scene/>
    <section class="below" aria-label="The evening">
      <Controls/>
      <Timeline/>
      <EveningSlider/>
    </section>
    <Panel/>
    <preview.Banner/>
    <keys.Help/>
    <toasts.ToastList/>
    <tooltips.Tooltips/>
  </main>
}
