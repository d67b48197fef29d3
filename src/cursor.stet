// Where the researcher is in the trial view.

// `trial` is its position in the study, which is never shown.
pub data Cursor { trial: Size, beat: Size, is_zoomed: Bool = false }

pub fn Cursor.go_to(edit self, trial: Size, beat: Size) { (@trial, @beat) = (trial, beat) }
