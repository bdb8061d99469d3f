// The target that most tests use.
pub const usual_target = Target { label: 500, aim: 505, upper: 520 }
