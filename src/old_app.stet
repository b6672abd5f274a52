// The app's older position function, which is in Rust. old_app.rs answers the port.

// NaN has no place in an order.
pub type Position = F64 where not it.is_nan()

pub port OldApp {
  // The position for a note that's dropped between two others. At an end, a neighbor is none.
  position(previous: Position?, next: Position?) readonly -> Position
}
