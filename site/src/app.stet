// The page: a window on the canopy, and a notebook beside it.
import widgets/tooltips { Tooltips }
import ./page/canopy_window { CanopyWindow }
import ./page/controls { Toolbar }
import ./page/notebook { Name, Notebook }
import ./page/session

view Page() {
  <main class="dark" on.keydown={controls.press_key(event)}>
    <div class="window">
      <CanopyWindow/>
      <Caption/>
      <Toolbar/>
    </div>
    <aside>
      <header>
        <h1>"The Trail That Stops Short"</h1>
        <p>"A long trail of scent brings help. It also brings spies."</p>
      </header>
      if session.report is some(report) { <Notebook report={report}/> }
    </aside>
    <Tooltips/>
  </main>
}

view Caption() {
  <p class="caption">
    if session.has_gpu == false {
      "This page needs WebGPU."
    } else if session.dossier is some(dossier) {
      if dossier.colony is some(colony) {
        <Name colony={colony}/>
        if dossier.is_robber { " robber. " } else { " spy. " }
      }
      <span class="story">{dossier.story}</span>
    } else {
      <b>"Tap"</b> " to open blossoms. " <b>"Drag"</b> " to wipe leaves."
    }
  </p>
}
