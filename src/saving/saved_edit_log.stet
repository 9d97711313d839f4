// A log is saved as just its edits, since the index follows from them.

part of edit_log

pub EditLog is StandIn {
  fn stand_in(self) -> List<Edit> { copy @edits }

  fn from_stand_in(take edits: List<Edit>) -> EditLog? {
    var log = EditLog.new()
    for change in edits { log.push(change) }
    log
  }
}
