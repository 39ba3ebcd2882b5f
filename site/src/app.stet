import widgets/dialog
import widgets/tabs
import widgets/toasts
import widgets/tooltips
import ./rules/course { Course }
import ./state/commands
import ./state/library
import ./state/pinching
import ./state/screen
import ./views/findings { Findings }
import ./views/inspector { Inspector }
import ./views/obstacle_list { ObstacleList }
import ./views/plan { Plan }
import ./views/print_preview { PrintPreview }
import ./views/running_order { RunningOrder }
import ./views/sign_box { CarriedSign, SignBox }
import ./views/top_bar { TopBar }

// Deleting a course can't be undone, so every handler has to ask first.
claim before library.delete(_) { dialog.confirm returned true }

// Undo doesn't outlast a reload, so a change of size moves no sign without a yes either.
claim before Course.resize(resized, ring) {
  (every sign in resized.signs { ring.holds(sign.at) }) or dialog.confirm returned true
}

view Page() {
  <div class="app" on.keydown={commands.press(event)} on.pointerdown={pinching.hear(event)}>
    <TopBar/>
    <main>
      <tabs.Panel id="screens" class="screen">
        if screen.showing == :ring { <Workbench/> }
        <PrintPreview/>
      </tabs.Panel>
    </main>
    <CarriedSign/>
    <dialog.ConfirmDialog/>
    <toasts.ToastList/>
    <tooltips.Tooltips/>
  </div>
}

view Workbench() {
  <div class="workbench">
    <SignBox/>
    <div class="middle"><Plan/><Inspector/></div>
    <div class="review"><Findings/><ObstacleList/><RunningOrder/></div>
  </div>
}
