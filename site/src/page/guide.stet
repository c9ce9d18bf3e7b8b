// How to read the picture. Its children are the list of keys.
import widgets/dialog { Dialog }

pub view Guide(children: view(), on.close) {
  <Dialog class="dark guide" aria-label="Guide" on.close={on.close()}>
    <h2 tabindex="-1" autofocus>"Reading the canopy"</h2>
    <p>
      "A forager who has fed dabs scent on the leaves, from the flowers toward her nest, and stops "
      "where she dares go no farther. Friends at the flowers make her bolder, and rivals more "
      "secretive. Any bee who brushes against a mark can follow it."
    </p>
    <ul class="legend">
      <li><i class="bead jatai"></i>"A scent mark, in its colony's color."</li>
      <li>
        <i class="bead stolen arapua"></i>
        "A mark on a stolen route. Each ring is a colony that it was stolen through."
      </li>
      <li>
        <i class="track mandacaia"></i>"A spy's track. It curls up where she has lost the trail."
      </li>
      <li>
        <i class="ring tubuna"></i>"The nectar that's left in a patch, colored by who holds it."
      </li>
    </ul>
    <h2>"Things to try"</h2>
    <p>
      "Tap midway between two nests, and watch both trails shorten. Drag across a busy trail, and "
      "see who gets lost. Scroll, pinch or press + and - to zoom, and 0 to zoom right out. Pan "
      "with two fingers, the right button or the arrow keys."
    </p>
    children()
    <footer><button class="primary" on.click={on.close()}>"Back to the bees"</button></footer>
  </Dialog>
}
