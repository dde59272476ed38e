// Why the lab won't take a part or a change, and which part is at fault.

pub table Reason | sentence: Literal {
  name_taken     | "Another part has this name."
  unknown_source | "This part's source isn't in the lab."
  no_such_output | "This part's source has no output of that number."
  output_taken   | "That output already feeds another part. Record a splitter to share it."
  in_a_loop      | "This part's frequency would come from itself."
  lab_full       | "The lab has as many parts as it can hold."
}

pub data Refusal { part: Text, reason: Reason }
