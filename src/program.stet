// The program that's being tested, as its terminal sees it.
import ./window { Window }

pub type Ending = exited(Int) | killed(Int)

// The tester itself was told to stop.
pub data Interrupted {}

pub type Heard = output(List<u8>) | silence | ended(Ending) | interrupted

pub port Program {
  // Returns the output that has arrived, or waits this long for some.
  listen(patience: Duration) within forever -> Heard
  send(input: [u8])
  resize(window: Window)
  is_working() within forever -> Bool

  // Whether output is waiting for the next `listen`. A program may be asleep only for that reason.
  has_unheard() -> Bool
}
