// What the readers of the input files share.

// Something that the file's author has to correct.
pub data Mistake { message: Text }

pub fn mistake(take message: Text) -> Mistake { Mistake { message } }
