import widgets/dialog
import widgets/tooltips
import ./state/commands
import ./views/findings { Findings }
import ./views/inspector { Inspector }
import ./views/plan { Plan }
import ./views/running_order { RunningOrder }
import ./views/sign_box { CarriedSign, SignBox }
import ./views/top_bar { TopBar }

view Page() {
  <div class="app" on.keydown={commands.press(event)}>
    <TopBar/>
    <main class="workbench">
      <SignBox/>
      <div class="middle"><Plan/><Inspector/></div>
      <div class="review"><Findings/><RunningOrder/></div>
    </main>
    <CarriedSign/>
    <dialog.ConfirmDialog/>
    <tooltips.Tooltips/>
  </div>
}
