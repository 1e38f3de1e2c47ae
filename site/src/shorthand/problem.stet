// A part of the notes. Lines count from 1, and `start` and `end` are bytes within the line.
pub data Place { line: Size, start: Size, end: Size }

pub fn Place.through(self, last: Place) -> Place { Place { ..self, end: last.end } }

// Why some shorthand can't be read, in words for whoever typed it.
pub data Problem { place: Place, message: Text }

pub fn refuse(place: Place, message: Str) -> never { fail Problem { place, message } }

// For a word or a sign that the shorthand doesn't have. The `advice` says what to write.
pub fn refuse_unknown(place: Place, written: Str, advice: Str) -> never {
  refuse(place, "“{written}” isn't part of the shorthand. {advice}")
}
