// Why the lab won't take a part or a change, and which part is at fault.
import error
import json { Json }
import server/http

// Callers are told the code and the sentence. Two reasons may have one code.
pub table Reason  | code: Literal     | sentence: Literal {
  name_taken      | "name_taken"      | "Another part has this name."
  unknown_source  | "unknown_source"  | "This part's source isn't in the lab."
  no_such_output  | "no_such_output"  | "This part's source has no output of that number."
  output_taken    | "output_taken"    | "That output already feeds another part. Record a splitter to share it."
  in_a_loop       | "in_a_loop"       | "This part's frequency would come from itself."
  lab_full        | "lab_full"        | "The lab has as many parts as it can hold."
  no_such_part    | "no_such_part"    | "No part has this name."
  no_such_shifter | "no_such_shifter" | "No shifter has this name."
  no_such_tie     | "no_such_tie"     | "No tied laser has this name."
  no_such_beam    | "no_such_beam"    | "No beam has this name."
  bad_shift       | "out_of_range"    | "That shift is outside this shifter's range."
  bad_offset      | "out_of_range"    | "That offset is outside this tie's range."
  part_altered    | "part_altered"    | "This part has been altered since the change was asked for. Ask for it again."
  harms_protected | "harms_protected" | "This protected beam would be out of tolerance."
}

pub data Refusal { part: Text, reason: Reason }

// The part's name travels beside the message, since a message can't hold a caller's text.
pub fn Refusal.error(self) -> error.Error {
  conflict = error.conflict("{@reason.sentence}", code: "{@reason.code}")
  error.with_sentence(conflict, `{part}`, [("part", @part)])
}

// A refusal as a caller reads it.
pub data Explanation { error: Text, code: Text, part: Text }
pub Explanation is Json

pub fn Refusal.explain(self) -> Explanation {
  Explanation { error: @reason.sentence, code: @reason.code, part: @part }
}

// Makes the response for any failure. It's the library's own, with a `part` added for a Refusal.
pub fn respond(request: http.Request, failure: error.Error) -> http.Response {
  if failure.sentence() is some((_, [("part", part)])) {
    body = Explanation { error: "{failure.public_message()}", code: failure.code, part }
    return http.json(failure.status, json.encode(body))
  }

  http.json_errors(request, failure)
}
