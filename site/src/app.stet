// The page: the desert fills the window, and a few panels float over it.
import widgets/toasts
import widgets/tooltips
import ./keys
import ./panels/bar_press
import ./panels/card { Card }
import ./panels/guide { Guide }
import ./panels/inspector { Inspector }
import ./panels/ledger { Ledger }
import ./panels/paintbox { Paintbox }
import ./panels/title { Title }
import ./panels/toolbar { Toolbar }
import ./play
import ./touch

view Page() {
  <main class="dark" on.keydown={keys.press(event)} on.mount={bar_press.listen_for_ends()}>
    <touch.Desert/>
    <div id="clearing"></div>
    <Title/>
    if play.report is some(report) {
      <Toolbar report={report}/>
      <Paintbox report={report}/>
      if report.visit is some(visit) {
        if report.followed is some(her) {
          <Card her={her} visit={visit} painted={report.painted}/>
        } else {
          <Inspector visit={visit} painted={report.painted}/>
        }
      }
      <Ledger tally={report.tally}/>
    }
    if play.has_gpu == false {
      <p class="panel no-gpu" role="alert">"This page needs WebGPU."</p>
    }
    <Guide/>
    <toasts.ToastList/>
    <tooltips.Tooltips/>
  </main>
}
