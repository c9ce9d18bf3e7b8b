// The rules that hold of every bee over a whole `World.step`, and not just over her own turn.
import ../bees/bee { Bee }
import ./defeats { feels_defeat, keeps_marking }
import ./nerve { keeps_daring }
import ./touching { does_not_jump }

pub spec fn behaves(before: Bee, after: Bee) -> Bool {
  does_not_jump(before, after)
    and keeps_marking(before, after)
    and keeps_daring(before, after)
    and feels_defeat(before, after)
}
