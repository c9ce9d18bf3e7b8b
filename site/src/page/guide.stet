// How to read the picture. Its children are the list of keys.
import widgets/dialog { Dialog }
import ../forest/nest { party_size }
import ../rules/marking { longest_trail }

pub view Guide(children: view(), on.close) {
  <Dialog class="dark guide" aria-label="Guide" on.close={on.close()}>
    <h2 tabindex="-1" autofocus>"Reading the canopy"</h2>
    <p>
      "A forager who has fed dabs scent on the leaves, from the flowers toward her nest, and stops "
      "where she dares go no farther. Friends at the flowers make her bolder, and rivals more "
      "secretive. Any bee who brushes against a mark can follow it."
    </p>
    <ul class="legend">
      <li><i class="bead jatai"></i>"A scent mark, in its colony's color."</li>
      <li>
        <i class="bead stolen arapua"></i>
        "A mark on a stolen route. Each ring is a colony that it was stolen through."
      </li>
      <li>
        <i class="track mandacaia"></i>"A spy's track. It curls up where she has lost the trail."
      </li>
      <li>
        <i class="ring tubuna"></i>"The nectar that's left in a patch, colored by who holds it."
      </li>
      <li>
        <i class="doorstep jatai"></i>
        "A nest's doorstep. Wipe it clean to hide the nest from scouts."
      </li>
      <li>
        <i class="robber arapua"></i>"A robber. The nest flashes in her color as she robs it."
      </li>
    </ul>
    <h2>"Robbers"</h2>
    <p>
      "A trail that runs too far gives its nest away. A scout who finds a rival's mark on that "
      "rival's doorstep robs the nest, and if she brings any nectar home, up to {party_size} nestmates "
      "go back for more. Foragers who come home to a robbed nest dare three fewer leaves. "
      "Fear wears off: every ten seconds, a bee who dares fewer leaves than she was born daring "
      "gains one."
    </p>
    <h2>"Orders"</h2>
    <p>
      "In the notebook, order a colony to mark from 0 to {longest_trail} leaves, or leave it to choose. Each "
      "new trail obeys, though a forager who has just lost a patch goes no farther than she dares, "
      "or than she last marked. "
      "Beside the order is the colony's gain in the last minute: what it gathered and plundered, "
      "less what robbers took."
    </p>
    <h2>"Things to try"</h2>
    <p>
      "Tap midway between two nests, and watch both trails shorten. Drag across a busy trail, and "
      "see who gets lost. Scroll, pinch or press + and - to zoom, and 0 to zoom right out. Pan "
      "with two fingers, the right button or the arrow keys."
    </p>
    children()
    <footer><button class="primary" on.click={on.close()}>"Back to the bees"</button></footer>
  </Dialog>
}
