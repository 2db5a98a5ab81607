// Keeps a draft whose original has been cut, and puts a new one in its place.

must only panic explicitly

import ./drafts { Draft }
import ./linux { Offset }
import ./mirror { Mirror }
import ./news { News }
import ./skips { Skips }

// Returns the draft that was kept. After a failure `draft` still has its bytes, and it's safe to
// try again.
pub fn keep_and_replace(edit draft: Draft, reserve: Offset?) -> Draft {
  claim if succeeds { not draft.is_kept }

  if not draft.is_kept {
    if draft.is_lost() { keep_duplicate(edit draft, reserve) } else { draft.keep() }
  }

  successor = draft.successor()
  replace(edit draft, successor)
}

// A draft that's gone, or whose sync has failed, can't be made durable. But it can still be read.
fn keep_duplicate(edit draft: Draft, reserve: Offset?) {
  var duplicate = draft.namesake()
  {
    var unread = Skips.new()
    Mirror(draft.file, duplicate, reserve).mend_all(edit unread)
    if not unread.is_empty() { fail linux.io_error }
    duplicate.keep()
  } catch e {
    duplicate.remove_name()  // Otherwise every retry would leave another.
    fail e
  }

  draft.mark_kept_as(duplicate)

  // The kernel may have dropped what it couldn't write before we read it back.
  if draft.has_failed_sync and duplicate.kept.last() is some(kept) {
    News.say("rescue: {kept.path.display()} may have gaps, since the disk failed while saving it")
  }
}

// Carries over the part before the cut, since the original may no longer give all of it.
pub fn carry_over(earlier: Draft, draft: Draft, size: Offset, reserve: Offset?) {
  proved require not draft.is_kept

  var unread = Skips.new()
  _ = Mirror(earlier.file, draft, reserve).mend(edit unread, 0, size)
}
