// Why a request was refused. A case's name is the code that the caller sees.
pub table Refusal | message: Str {
  unknown_command | "that isn't a command"
  line_too_long   | "a request can have at most 1 MiB"
  server_full     | "the server has no room, so try later"
  bad_arguments   | "that command takes other arguments"
  bad_time        | "a time is a whole number of seconds, from 0 to 100000000000"
  too_far_ahead   | "that is more than 14 days ahead, or past the clock's end"
}

pub fn Refusal.reply(self) -> Text { "error {@name} {@message}\n" }
