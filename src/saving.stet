// Saves judgments in the known file. Nothing else in the program changes a file.
import cli
import file_changes
import io
import ./commands { Listing }
import ./inputs { Request, bad_line }
import ./judgments { Judgment }
import ./known { Revised }
import ./lines { BadLine }

pub data Unsaved { message: LogLine }

// What a save found in the file, and what it set out to put there.
data Attempt {
  earlier: List<u8>?,  // none if the file was missing
  revised: Revised,
}

// The file is read again, since another run or an editor may have added to it during the search.
// It's replaced whole, since a torn line that ended in "0." would hide more than was judged.
// This takes the whole Request, by which the compiler can tell that the file is the one that the
// limits let it edit.
pub fn save_judgments(request: Request, chosen: [Judgment], listing: Listing) -> Revised {
  claim if succeeds {
    every judgment in chosen { result.judgments.has(judgment) }
  }

  // An update returns nothing, and starts again if the file changes, so this keeps its last try.
  var last: Attempt? = none
  io.update(request.file.path(), contents => {
    claim if succeeds {
      result == known.revise(contents else [], chosen, listing).contents
    }

    revised = known.revise(contents else [], chosen, listing)
    to_save = copy revised.contents
    last = Attempt { earlier: contents.map(bytes => copy bytes), revised }
    to_save
  }) catch e {
    match e {
      BadLine(line) => fail bad_line(request.file, line)
      io.Error(cause) => fail unsaved(request.file, cause, last)
    }
  }

  Attempt { revised, .. } = take last else panic("an update that succeeds has called its function")
  revised
}

// `last` is none if the save failed before it had worked out the new contents.
fn unsaved(file: cli.File, cause: io.Error, last: Attempt?) -> Unsaved {
  message: LogLine = "{file}: can't be written: {cause.reason}"
  if last is some(attempt) and attempt.may_have_changed(file) {
    return Unsaved { message: "{message}, and it may have the new lines" }
  }

  Unsaved { message }
}

// An update can fail after the new file has taken its place, if the folder can't be synced. That
// isn't undone, since another run or an editor may already have built on it. So an attempt that had
// something to change is only cleared if the file reads back just as it was.
fn Attempt.may_have_changed(self, file: cli.File) -> Bool {
  if @earlier == @revised.contents { return false }
  now = file_changes.snapshot(file.path()) catch _ { return true }
  now.bytes != @earlier
}
