// Builds a FIT activity from a track: its samples and timer events, its laps, and the summaries
// that other programs expect at the end.
import ./apps { Apps }
import ./details { Details, Sport }
import ./fit/message { Message, Unsigned }
import ./fit/profile { EventType }
import ./fit/timestamps { Time }
import ./laps { Lap, LapKind, Laps }
import ./splits { Split }
import ./track { Sample, Track }

pub data TooLong {}

TooLong is Shown {
  fn text(self) -> LogLine {
    "the run would last longer than the 49 days that FIT can hold"
  }
}

pub fn to_messages(run: Track, details: Details, apps: Apps, kind: LapKind) -> List<Message> {
  Laps { list, total } = laps.of(run, kind)
  if total.split.elapsed() * 1000 >= 0xffff_ffff { fail TooLong {} }

  // The sort is stable, so within one second the timer starts, then come the samples, then it
  // stops, and then a lap ends.
  var timeline: List<Message> = [timer_event(run.start(), :start)]
  for pause in run.pauses { timeline.push(timer_event(pause.end, :start)) }
  for sample in run.samples { timeline.push(sample_message(sample)) }
  for pause in run.pauses { timeline.push(timer_event(pause.start, :stop_all)) }
  timeline.push(timer_event(run.end(), :stop_all))

  has_distance = run.has_distance()
  for index, lap in list { timeline.push(lap_message(lap, index, has_distance)) }
  timeline.sort_by_int(each => each.time else panic("each of these was given a time"))

  var messages: List<Message> = [details.file_id else new_file_id(run.start())]
  messages.append(apps.to_messages())
  messages.append(timeline)
  messages.push(session(total, list.size, has_distance, details.sport))
  messages.push(activity(total.split, details.utc_offset))
  messages
}

fn new_file_id(created: Time) -> Message {
  var file_id = Message.new(profile.file_id)
  file_id.set(profile.file_id_type, :choice, profile.activity_file)
  file_id.set(profile.file_id_manufacturer, :uint16, profile.unlisted_manufacturer)
  file_id.set(profile.file_id_time_created, :uint32, created)
  file_id
}

fn sample_message(sample: Sample) -> Message {
  var built = Message { ..sample.extras, time: sample.time }
  built.set(profile.sample_distance, :uint32, sample.distance)
  built.set(profile.sample_heart_rate, :uint8, sample.heart_rate)
  built
}

fn event(kind: u16, time: Time, subject: Int, event_type: EventType) -> Message {
  var built = Message.new(kind, time)
  built.set(profile.event_subject, :choice, subject)
  built.set(profile.event_type, :choice, event_type.code)
  built
}

fn timer_event(time: Time, event_type: EventType) -> Message {
  event(profile.event, time, profile.timer_subject, event_type)
}

fn summary(kind: u16, subject: Int, split: Split, index: Int, has_distance: Bool) -> Message {
  var built = event(kind, split.to.time, subject, :stop)
  built.set(profile.summary_index, :uint16, if index < profile.index_count { index } else { none })
  built.set(profile.summary_start_time, :uint32, split.from.time)
  built.set(profile.summary_elapsed_ms, :uint32, split.elapsed() * 1000)
  built.set(profile.summary_moving_ms, :uint32, split.moving * 1000)
  built.set(profile.summary_distance, :uint32, if has_distance { split.distance() } else { none })
  built
}

fn speed(split: Split, has_distance: Bool) -> Int? {
  if has_distance { Unsigned.uint16.held(split.speed()) } else { none }
}

fn lap_message(lap: Lap, index: Int, has_distance: Bool) -> Message {
  split = lap.split
  var built = summary(profile.lap, profile.lap_subject, split, index, has_distance)
  built.set(profile.lap_average_speed, :uint16, speed(split, has_distance))
  built.set(profile.lap_average_heart_rate, :uint8, split.pulse?.average)
  built.set(profile.lap_highest_heart_rate, :uint8, split.pulse?.highest)
  built.set(profile.lap_ascent, :uint16, Unsigned.uint16.held(lap.climb?.up))
  built.set(profile.lap_descent, :uint16, Unsigned.uint16.held(lap.climb?.down))
  built.set(profile.lap_intensity, :choice, lap.intensity)
  built.set(profile.lap_trigger, :choice, lap.trigger)
  built
}

fn session(total: Lap, lap_count: Int, has_distance: Bool, sport: Sport?) -> Message {
  whole = total.split
  var built = summary(profile.session, profile.session_subject, whole, 0, has_distance)
  built.set(profile.session_sport, :choice, sport?.code else profile.running)
  built.set(profile.session_sub_sport, :choice, sport?.sub_code)
  built.set(profile.session_average_speed, :uint16, speed(whole, has_distance))
  built.set(profile.session_average_heart_rate, :uint8, whole.pulse?.average)
  built.set(profile.session_highest_heart_rate, :uint8, whole.pulse?.highest)
  built.set(profile.session_ascent, :uint16, Unsigned.uint16.held(total.climb?.up))
  built.set(profile.session_descent, :uint16, Unsigned.uint16.held(total.climb?.down))
  built.set(profile.session_first_lap, :uint16, 0)
  built.set(profile.session_lap_count, :uint16, Unsigned.uint16.held(lap_count))
  built
}

fn activity(whole: Split, utc_offset: Int?) -> Message {
  var built = Message.new(profile.activity, whole.to.time)
  built.set(profile.activity_moving_ms, :uint32, whole.moving * 1000)
  built.set(profile.activity_session_count, :uint16, 1)
  built.set(profile.activity_event_subject, :choice, profile.activity_subject)
  built.set(profile.activity_event_type, :choice, EventType.stop.code)
  local_time = if utc_offset is some(offset) { Time.of(whole.to.time + offset) } else { none }
  built.set(profile.activity_local_time, :uint32, local_time)
  built
}
