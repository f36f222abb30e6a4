// Goes on without a drive, in such a way that it can't undo anything if it turns up again.

part of store

// Lets an emptied drive go, and leaves it blank.
pub fn Store.release(edit self, drive: DriveId) fails Problem {
  // Any drive that dropped out on the way may have a whole journal, in which this one has chunks.
  is_ours = @health.is_ours(drive) == true
  if not is_ours or @members().any(other => @health.has_failed(other)) { @outrank_missing() }
  @commit_irreversibly([:left(drive)])

  // The drive has left, so it's no harm to the pool if it dies just now.
  if is_ours { _ = label.erase(drive) }
}

// Gives up for good on the `missing` drives, and on the files that need them.
pub fn Store.write_off(edit self, missing: [DriveId]) fails Problem {
  for drive in missing { @health.note_failure(drive) }
  @commit(@catalog.write_off(missing))
  @outrank_missing()
}

// Moves the journal off the `missing` drives as planned, and marks them as away.
pub fn Store.go_on_without(edit self, missing: [DriveId], plan: Rescue) fails Problem {
  // A drive is never away, and nor has the journal moved, before the others outrank it.
  claim before Store.make_moves(_, _, _) { Store.outrank_missing returned _ }
  claim before Layout.mark_away(_, _) { Store.outrank_missing returned _ }

  for drive in missing { @health.note_failure(drive) }

  // This comes before the moves, since a slot that's free here may hold a file as far as the
  // missing drives know.
  @agree_on_head()
  @outrank_missing()
  if plan.trimmed > 0 { @commit([:trimmed_journal(plan.trimmed)]) }
  _ = @make_moves(plan.moves, missing)

  // This comes last, so that a call which is cut short leaves the pool unable to store.
  @commit(missing.map(drive => :went_away(drive)))
}

// Commits a batch so that a drive which drops out just then can't undo it by being used without the
// others. That's needed if the batch stores something, or lets a drive be erased.
pub fn Store.commit_irreversibly(edit self, batch: [Change]) fails Problem {
  failures = @health.failures
  @commit(batch)
  if @health.failures > failures { @outrank_missing() }
}

// This comes before any free space is used. If an earlier Store began the epoch, a drive that's
// away may have heard of it from part of the pool. It could then pass for this Store's successor,
// and undo what's stored from now on.
pub fn Store.resume(edit self) fails Problem {
  if @saver.has_raised or @away().is_empty() { return }
  @agree_on_head()
  @saver.raise(@saver.head.resumed(), @catalog.layout, edit @health)
  if not @can_store() { fail :drive_missing }
}

// Makes the head outrank whatever the missing drives may come to say, if they're used by
// themselves. This is apart from any snapshot, so that one which is abandoned halfway never has
// that rank.
fn Store.outrank_missing(edit self) fails Problem {
  @saver.raise(@saver.head.in_next_epoch(random_id()), @catalog.layout, edit @health)
}

// Has the drives that are present agree on a head of this Store's own, since only such a head may
// be raised. It changes nothing, but writes a snapshot if there's none yet or a drive has failed.
fn Store.agree_on_head(edit self) fails Problem { @commit([]) }
