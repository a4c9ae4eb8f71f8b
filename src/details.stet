// What a recording says about the run as a whole, and that can't be worked out from its samples.
import ./fit/message { AppField, Message }
import ./fit/profile { Code }

pub data Sport { code: Code, sub_code: Code? }

// `file_id` names the watch. `utc_offset` is the seconds by which local time was ahead of UTC.
pub data Details { file_id: Message? = none, sport: Sport? = none, utc_offset: Int? = none }

pub fn find(messages: [Message]) -> Details {
  Details {
    file_id: find_file_id(messages),
    sport: find_sport(messages, profile.sport, profile.sport_sport, profile.sport_sub_sport)
      else find_sport(messages, profile.session, profile.session_sport, profile.session_sub_sport),
    utc_offset: find_utc_offset(messages),
  }
}

// A recording that was interrupted lacks whatever its watch writes last, so another fills in.
pub fn Details.filled_from(take self, other: Details) -> Details {
  Details {
    file_id: @file_id else other.file_id,
    sport: @sport else other.sport,
    utc_offset: @utc_offset else other.utc_offset,
  }
}

// It's the first message in a file, so no app has been declared yet that could have a field in it.
fn find_file_id(messages: [Message]) -> Message? {
  var file_id: Message = try messages.first_where(each => each.kind() == profile.file_id)
  file_id.renumber_apps(_ => none)
  file_id
}

fn find_sport(messages: [Message], kind: u16, field: u8, sub_field: u8) -> Sport? {
  found = try messages.first_where(each => each.kind() == kind)
  Sport { code: try checked_code(found, field), sub_code: checked_code(found, sub_field) }
}

// Fails if the field isn't an unsigned number, which refuses the file.
fn checked_code(message: Message, field: u8) -> Code? { Code.of(try message.get(field)) }

fn find_utc_offset(messages: [Message]) -> Int? {
  activity = try messages.first_where(each => each.kind() == profile.activity)
  Int(try activity.get(profile.activity_local_time)) - (try activity.time)
}

test "the sport and the time zone come from whichever recording has them" {
  var sport = Message.new(12), session = Message.new(18), activity = Message.new(34, 10_000)
  sport.set(0, :choice, 1)
  sport.set(1, :choice, 3)
  session.set(5, :choice, 11)
  activity.set(5, :uint32, 6400)

  expect find([]) == Details {}
  expect find([session]).sport == Sport { code: 11, sub_code: none }
  expect find([sport]).filled_from(find([session, activity]))
    == Details { sport: Sport { code: 1, sub_code: 3 }, utc_offset: -3600 }
}

test "the watch's id loses any app fields, since no app is declared before it" {
  var file_id = Message.new(0)
  file_id.layout.app_fields.push(AppField { number: 0, size: 1, app: 0 })
  file_id.app_values.push(9)
  expect find([file_id]).file_id == Message.new(0)
}
