// A reason not to go ahead, worded for the operator. It's found before anything is changed.
pub data Refusal { message: Text }

pub fn refusal(message: Str) -> Refusal { Refusal { message } }
