import widgets/tooltips
import ./state/hand
import ./views/findings { Findings }
import ./views/plan { Plan }
import ./views/sign_box { CarriedSign, SignBox }
import ./views/top_bar { TopBar }

view Page() {
  <div class="app" on.keydown.escape={hand.cancel()}>
    <TopBar/>
    <main class="workbench">
      <SignBox/>
      <div class="middle"><Plan/></div>
      <div class="review"><Findings/></div>
    </main>
    <CarriedSign/>
    <tooltips.Tooltips/>
  </div>
}
