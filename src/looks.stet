// What a watch sees at each look.
import ./jobs { Process }

// What an exec, or another process taking the same pid, would change.
pub data Image { started: Int, command_line: List<u8>, environment: List<u8> }

pub type Sighting =
  | seen(Process, Image)
  | unreadable(Process)
  | in_exec  // It has left one program, and the next isn't in place.
  | exiting
