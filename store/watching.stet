// Notices another Store's changes to the same drives. After those, this one would read the wrong
// bytes, or write over the other's files. A newer Store that changes anything writes labels first,
// and an older one adds to the journal.

part of store

type Purpose = starting_a_call | reading | saving

// Every call of a Pool begins with this.
pub fn Store.check_not_superseded(self) fails Problem {
  @check_up_to_date(:starting_a_call)
  if @health.shows_takeover(@catalog.layout, @saver.head, @saver.stamps) { fail :superseded }
}

// Looks for what an older Store has added to the journal since this one was opened.
fn Store.check_up_to_date(self, purpose: Purpose) fails Problem {
  end = @saver.opened_at() else return
  if refusal(purpose, end.growth(@health)) is some(problem) { fail problem }
}

// A Store that can't tell may still answer from its catalog. But it mustn't read files, whose space
// may have gone to others, or save, since its first snapshot would undo whatever was added.
table refusal(purpose: Purpose, growth: Growth) -> Problem? {
  _                | :unchanged         => none
  :starting_a_call | :unknown           => none
  :starting_a_call | :grown             => :superseded
  :reading         | :grown or :unknown => :drive_missing
  :saving          | :grown or :unknown => :too_many_missing
}
