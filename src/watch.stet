// Decides whether a screen that has seemed settled stays that way, or was only between two blinks.
import ./compare { Stretch, differences, look_alike, names_exactly }
import ./regions { Region }
import ./screen { Screen }

// A screen that blinks or ticks at least once a second is never still for this long.
const lasting_stillness = 1200ms

// A synchronized update that has touched the screen may yet put it back, so only its end tells.
// The screen is in doubt until then.
pub type Watch { pub readonly settled: Screen, pub readonly is_in_doubt: Bool = false }

pub fn Watch.new(take settled: Screen) -> Watch { Watch { settled } }

// Returns the cells that a finished frame has changed, if there are any.
pub fn Watch.see(
  edit self,
  screen: Screen,
  is_updating: Bool,
  changeable: [Region],
) -> List<Stretch> {
  require screen.window == @settled.window
  spec is_same = look_alike(old @settled, screen, changeable)
  claim @settled == old @settled
  claim result.is_empty() == (is_updating or is_same)
  claim result.is_empty() or names_exactly(result, @settled, screen, changeable)
  claim @is_in_doubt == (is_updating and (old @is_in_doubt or not is_same))

  cells = differences(@settled, screen, changeable)
  @is_in_doubt = is_updating and (@is_in_doubt or not cells.is_empty())
  if is_updating { [] } else { cells }
}

pub type Standing = watching | lasted | unfinished_frame

// `still_for` includes the time that it took the screen to seem settled.
pub fn Watch.standing(self, still_for: Duration, timeout: Duration) -> Standing {
  claim (result == :lasted) == (still_for >= 1200ms and not @is_in_doubt)
  claim (result == :unfinished_frame) == (@is_in_doubt and still_for >= 1200ms + timeout)

  // A pause of a second is never taken for stillness.
  claim if still_for <= 1s { result != :lasted }

  if @is_in_doubt {
    if still_for >= lasting_stillness + timeout { :unfinished_frame } else { :watching }
  } else {
    if still_for >= lasting_stillness { :lasted } else { :watching }
  }
}
