import widgets/tooltips
import ./state/hand
import ./views/findings { Findings }
import ./views/plan { Plan }
import ./views/top_bar { TopBar }

view Page() {
  <div class="app" on.keydown.escape={hand.cancel()}>
    <TopBar/>
    <main class="workbench">
      <div class="middle"><Plan/></div>
      <div class="review"><Findings/></div>
    </main>
    <tooltips.Tooltips/>
  </div>
}
