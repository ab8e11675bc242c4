// Where something is written, and what is wrong there.

// A line of a sheet, counted from 1.
pub data Place { sheet: Text, line: Int }

pub fn Place.text(self) -> Text { "{@sheet}:{@line}" }

// What stops the bill.
pub data Problem { place: Place, message: Text }

pub fn Problem.text(self) -> Text { "{@place.text()}: {@message}" }
