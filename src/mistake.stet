// Something that's wrong in an input file, so that no output can be trusted.
pub data Mistake { message: Text }
