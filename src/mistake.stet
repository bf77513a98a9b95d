// What's wrong with a line's file, in words for whoever wrote it.
pub data Mistake { message: Text }

pub fn mistake(take message: Text) -> Mistake { Mistake { message } }
