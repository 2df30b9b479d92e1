// What the operator and the robots say to each other.
import ./facts { Fact }

// The person who wrote the script.
pub const operator = "operator"

pub type Content = tell(Fact, is_true: Bool) | ask(goal: Fact)

pub data Message { to: Text, content: Content }
