// Where a line's name and figures stand, for the claims in statement.stet. None of this is built.
part of statement

// The name is what stands before the line's last colon.
spec fn has_name(line: Line, name: Name) -> Bool {
  name.text == line.rest.cut_last(':').0.trim() and name.key == unicode.name_key(name.text)
}

// The figures are what stands after it.
spec fn has_figures(line: Line, figures: Measurement, lets: LetValues) -> Bool {
  line.rest.cut_last(':').1 is some(written)
    and measurement.parse(written.trim(), lets) returns parsed
    and parsed == figures
}
