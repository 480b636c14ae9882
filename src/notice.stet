// What the foot of the screen says about what just happened.

// Most notices keep to one row, and a narrow window may cut them. One that `wraps` has to be no
// longer than the longest warning, since that sets how many rows the foot keeps.
pub data Notice { text: Text = "", wraps: Bool = false }
