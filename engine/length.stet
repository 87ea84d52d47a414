// The length of a timeout or a delay, in microseconds.
pub type Length = Int where it > 0
