// Why a request was refused. A case's name is the code that the caller sees.
pub table Refusal    | message: Str {
  unknown_command    | "that isn't a command"
  line_too_long      | "a request can have at most 1 MiB"
  server_full        | "the server has no room, so try later"
  bad_arguments      | "that command takes other arguments"
  bad_time           | "a time is a whole number of seconds, from 0 to 100000000000"
  too_far_ahead      | "that is more than 14 days ahead, or past the clock's end"
  bad_name           | "a name is 1 to 64 letters, digits, _ or -, and begins with a letter or a digit"
  bad_priority       | "a priority is a whole number from 1 to 9"
  bad_point          | "a point is TIME,AZIMUTH,ELEVATION"
  bad_azimuth        | "an azimuth is 0 to 360 degrees, with at most three decimals"
  bad_elevation      | "an elevation is 0 to 90 degrees, with at most three decimals"
  too_few_points     | "a pass needs at least two points"
  out_of_order       | "each time has to be later than the one before it"
  longer_than_a_day  | "that spans more than 86400 seconds"
  in_the_past        | "that begins before the mount's time"
  name_taken         | "a pass with that name is already booked"
  overlap            | "another pass is booked for part of that time"
  too_crowded        | "at most 16 passes can be under way in any second"
  schedule_full      | "at most 10000 passes can be booked"
  no_such_pass       | "no pass with that name is booked"
  bad_obstacle       | "an obstacle is FROM,TO,HEIGHT"
  too_many_obstacles | "a skyline can have at most 1000 obstacles"
  bad_wind           | "a wind speed is a whole number of km/h, from 0 to 500"
  bad_carrier        | "a carrier lasts a whole number of seconds, from 0 to 600"
}

pub fn Refusal.reply(self) -> Text { "error {@name} {@message}\n" }
