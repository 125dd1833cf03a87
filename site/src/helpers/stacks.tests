// The walk through a stack's turns.
import test_tabs { BrowserTab, wait }
import ./readouts { heading, is_closing }

// Call this once "Lay all pictures together" has been pressed. It gives what `look` returns as each
// turn begins, and waits out the last. Each turn must last 450 ms, and only the last may have the
// closing caption.
pub fn at_each_turn<T>(tab: BrowserTab, look: fn() -> T) -> List<T> {
  var seen = List<T>()
  for _ in 0..10 {
    title = heading(tab)
    is_last = title == "All Together"
    expect is_closing(tab) == is_last
    seen.push(look())

    wait(449ms)
    expect heading(tab) == title
    wait(1ms)
    if is_last { return seen }
  }

  panic("ten pictures can't take more than ten turns")
}
