// How far an analysis may go.
import ./search { StateLimit }

pub data Limits {
  // The most states to store, and the most traps to describe.
  states: StateLimit?,
  traps: Size = 0,

  // A level that the plain search hasn't settled at this many states goes to the deep one, if it
  // fits. They take about as long as the deep search does to set up.
  handover: StateLimit = 4000,

  // `begin` pauses at this many, which are enough for one search to keep all the cores busy.
  pause: StateLimit = 50_000,
}
