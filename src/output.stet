// What commands tell the person who runs them.
import io

// Fails if the line can't be written, as on a full disk.
pub fn print_line(line: Str) { io.with_stdout(print => print("{line}\n")) }
