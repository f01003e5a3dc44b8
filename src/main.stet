// The command itself comes once there's a solver for it to call.
fn main() {}
