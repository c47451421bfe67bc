// What -r does: it judges the collisions that its list chooses, and shows the lines that it saves.
import io
import printf
import ./collisions { Collision }
import ./findings
import ./inputs { Inputs, Request, bad_list }
import ./judgments { Judgment }
import ./saving { save_judgments }
import ./selection

// Puts the collisions that `request` chooses in the known file, and returns all that it then holds.
pub fn remember(request: Request, found: [Collision], inputs: Inputs) -> List<Judgment> {
  // The list's numbers are those of the report without -r, and all that it chooses is then hidden.
  claim if succeeds {
    every at, collision in findings.without_hidden(found, inputs.judged else []) {
      if selection.is_chosen(at + 1, collision, request.items) {
        findings.is_hidden(collision, result)
      }
    }
  }

  shown = findings.of(found, inputs.judged).shown
  positions = selection.choose(request.items, shown) catch e { fail bad_list(e) }
  chosen = positions.map(at => Judgment.of(shown[at]))
  saved = save_judgments(request, chosen, inputs.listing)
  prove every i, at in positions {
    saved.judgments.has(chosen[i]) and chosen[i].matches(shown[at]) and chosen[i].covers(shown[at])
  }

  prove every at in positions { findings.is_hidden(shown[at], saved.judgments) }
  for change in saved.changes {
    io.print_error(printf.replace_control_chars(change.message()))
  }

  saved.judgments
}
