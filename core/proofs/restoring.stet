// Why a restored learner resumes every snapshot that its text spells.

part of fallback

proof fn Fallback.resumes_all_alike(self, saved: Snapshot, now: MonotonicTime, calendar: Moment) {
  require @resumes(saved, now, calendar)
  claim every other: Snapshot {
    if saved.agrees_with(other) { @resumes(other, now, calendar) }
  } by {
    prove every peer: Text {
      if saved.agrees_with(other) {
        every i, blame in saved.blames(peer) { blame == other.blames(peer)[i] }
      }
    }
  }
}
