// Why Import refuses a text.
import ../rules/reading { Field, Unit }

// A Size is a line's number, from 1, and a Text is a heading.
pub type Unreadable =
  | not_five_columns(Size)
  | survex_command(Size)
  | strange_headings(Size)
  | other_unit(Size, Text, Unit)
  | strange_unit(Size, Text, Field)
  | no_legs
  | too_many_legs
