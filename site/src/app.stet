// The page.
import ./page/canopy_window { CanopyWindow }
import ./page/session

view Page() {
  <main>
    <CanopyWindow/>
    if session.has_gpu == false { <p>"This page needs WebGPU."</p> }
  </main>
}
