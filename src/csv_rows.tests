// What the clerk is told of a line break in a cell, in either kind of file.
const what_to_look_for = "so look for a stray quote or a cell with several lines"

pub const told_of_open_quote = "a quote isn't closed on this line, {what_to_look_for}"

pub const told_of_lone_cr =
  "a CR isn't followed by an LF, {what_to_look_for} (a line has to end in LF or CRLF)"
