//! The app's older position function. It's kept as it was, faults and all, so that a replay shows
//! what its users saw.

mod stet;

const STEP: f64 = 1024.0;

/// The position for a note that's dropped between two others. At an end, a neighbor is `None`.
pub fn position(previous: Option<f64>, next: Option<f64>) -> f64 {
    match (previous, next) {
        (Some(previous), Some(next)) => (previous + next) / 2.0,
        (Some(previous), None) => previous + STEP,
        (None, Some(next)) => next - STEP,
        (None, None) => STEP,
    }
}
