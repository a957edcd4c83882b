// What's wrong with a notebook, and on which line.

pub data Mistake { line: Int, message: Text }
pub data Mistakes { all: List<Mistake> }
