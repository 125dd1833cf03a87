// The sliders, and all that follows from them. Nothing here remembers how a slider got to where it
// is, so sliding back always shows what was there before.
import ./mandala { Board }
import ./sweep { Minutes }

pub var minutes: Minutes = 3

pub live original: Board = mandala.lay()
live strokes = sweep.plan(@original)
pub live sand: Board = sweep.swept(@original, @strokes[..@minutes])

pub fn sweep_for(length: Minutes) { @minutes = length }
