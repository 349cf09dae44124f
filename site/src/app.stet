// The page: a picture of the harbor, with its controls laid over it.
import browser
import widgets/toasts
import widgets/tooltips
import ./page/controls { Controls }
import ./page/readouts { Footer, Gauges, Heading }
import ./page/session
import ./page/toolbar
import ./rules/call { Call }

// Nothing is poured or pumped by hand unless a person presses a hold, its key or a tank.
claim never uses Call.request_pour except [controls.HoldButton, toolbar.press]
claim never uses Call.switch_pump except [controls.TankButton]

view Page() {
  <main class="harbor dark" on.keydown={toolbar.press(event)}>
    <canvas
      role="img"
      aria-label="A long ship at an ore pier, cut open to show her holds. Belts carry colored ore from four piles to three loaders above her."
      on.mount={await session.play(element)}
    ></canvas>
    <header>
      <Heading/>
      <Gauges/>
      <toolbar.Toolbar/>
    </header>
    <div class="picture">
      <div class="scroller">
        <div id="stage"><Controls/></div>
      </div>
    </div>
    <Footer/>
    if session.has_gpu == false {
      <p class="alert" role="alert">"This page needs WebGPU to draw the harbor."</p>
    }
    <toasts.ToastList/>
    <tooltips.Tooltips/>
  </main>
}
