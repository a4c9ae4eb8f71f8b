// Finds where each of the watch's own laps ended.
import ./fit/message { Message }
import ./fit/profile { Code }
import ./track { Mark, Track }

// Gives each of a file's pieces its marks. Returns how many laps were left out.
pub fn add_all(edit pieces: List<Track>, messages: [Message]) -> Int {
  require pieces.is_sorted_by(piece => piece.start())
  claim pieces.size == old pieces.size and every i, piece in old pieces {
    pieces[i].samples == piece.samples
      and pieces[i].pauses == piece.pauses
      and pieces[i].seams == piece.seams
  }

  var left_out = 0
  for each in messages {
    if each.kind() == profile.lap and not add(edit pieces, each) { left_out += 1 }
  }

  left_out
}

// Returns false if the lap has no time, or ended before the first piece began.
fn add(edit pieces: List<Track>, lap: Message) -> Bool {
  proved require pieces.is_sorted_by(piece => piece.start())
  claim result == (end_of(lap) is some(time) and any piece in old pieces { piece.start() <= time })
  claim pieces.size == old pieces.size

  // Just the latest piece that has started gets the mark, no later than its last sample.
  claim every i, piece in old pieces {
    pieces[i].samples == piece.samples
      and pieces[i].pauses == piece.pauses
      and pieces[i].seams == piece.seams
      and if end_of(lap) is some(time)
          and (old pieces).find_last_where(each => each.start() <= time) == i {
            pieces[i].marks.size == piece.marks.size + 1
              and pieces[i].marks[..piece.marks.size] == piece.marks
              and pieces[i].marks[piece.marks.size].time == min(time, piece.end())
          } else {
            pieces[i].marks == piece.marks
          }
  }

  time = end_of(lap) else return false
  started = pieces.partition_point(piece => piece.start() <= time)
  if started == 0 { return false }

  edit piece = pieces[started - 1]
  piece.add_mark(Mark {
    time: min(time, piece.end()),
    trigger: code_if_unsigned(lap, profile.lap_trigger),
    intensity: code_if_unsigned(lap, profile.lap_intensity),
  })

  true
}

// A lap's timestamp may only say when it was written, so that's the second choice.
fn end_of(lap: Message) -> Int? {
  if lap.get_if_unsigned(profile.summary_start_time) is some(start)
      and lap.get_if_unsigned(profile.summary_elapsed_ms) is some(elapsed_ms) {
    return Int(start) + Int(elapsed_ms) / 1000
  }

  Int(try lap.time)
}

fn code_if_unsigned(lap: Message, field: u8) -> Code? { Code.of(try lap.get_if_unsigned(field)) }
