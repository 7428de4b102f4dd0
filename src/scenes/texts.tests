// The texts that several subjects' tests send. Each other file in this folder runs the whole tool
// on one subject, by the helpers in src/main.tests.

// A letter for the plan, in its parts, and then with and without the greeting.
pub const salutation = "Dear councillors, I"
pub const plan = "support the plan to close Mill Road to through traffic."

pub const reasons =
  "It will make the walk to school safer for our children. Please approve it this year."

pub const mill_road: Text = "{salutation} {plan} {reasons}"
pub const approval: Text = "I {plan} {reasons}"

// What some of its writers add. Each is long enough to be a passage.
pub const denial = "do not think that anyone who lives near here could"
pub const bypass = "But do not close it until the new bypass has opened."

// A letter against the plan.
pub const trade =
  "Our shops cannot survive without passing trade, and the closure should not go ahead."
