// The one way in which a gate file is refused.

// A place in the file. Lines and columns count from 1, as an editor shows them.
pub data Place { line: Int, column: Int }

// A problem with the gate as a whole has no place.
pub data Problem { message: Text, place: Place? = none }

pub fn Place.problem(self, message: Str) -> Problem { Problem { message, place: self } }

pub fn Problem.describe(self) -> Text {
  place = @place else return @message
  "line {place.line}, column {place.column}: {@message}"
}
