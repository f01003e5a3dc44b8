// What an analysis is asked for, and how it divides its work.
import ./search { StateLimit }

// The user chooses the most states to store, and the most traps to describe.
pub data Limits { states: StateLimit?, traps: Size = 0, tuning: Tuning = Tuning {} }

// No user can set these. Tests lower them, so that a small level is searched as a hard one is.
pub data Tuning {
  // A level that the plain search hasn't settled at this many states goes to the deep one, if it
  // fits. They take about as long as the deep search does to set up.
  handover: StateLimit = 4000,

  // A job first pauses at this many, which are enough for one search to keep all the cores busy.
  first_pause: StateLimit = 50_000,
}
