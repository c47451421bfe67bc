// Which collisions the report shows, once those that the user has judged are set aside.
import ./collisions { Collision, could_delete, is_ranked }
import ./judgments { Judgment, Phrases }

pub data Findings {
  shown: List<Collision>,
  worse: Set<Size> = Set(),    // the positions of those that were judged, but are worse now
  hidden_count: Size? = none,  // none if there's no known file
}

pub spec fn is_matched(collision: Collision, judged: [Judgment]) -> Bool {
  any judgment in judged { judgment.matches(collision) }
}

// One judgment has to do it by itself.
pub spec fn is_hidden(collision: Collision, judged: [Judgment]) -> Bool {
  any judgment in judged { judgment.matches(collision) and judgment.covers(collision) }
}

pub spec fn without_hidden(found: [Collision], judged: [Judgment]) -> [Collision] {
  found.filter(collision => not is_hidden(collision, judged))
}

// `judged` is none if there's no known file.
pub fn of(take found: List<Collision>, judged: [Judgment]?) -> Findings {
  claim result.shown == without_hidden(old found, judged else [])
  claim if is_ranked(old found) { is_ranked(result.shown) }
  claim every at, collision in result.shown {
    result.worse.has(at) == is_matched(collision, judged else [])
  }

  claim if judged is some(all) {
    result.hidden_count is some(count) and count == (old found).count(one => is_hidden(one, all))
  } else {
    result.hidden_count is none and result.shown == old found
  }

  // Nothing is left out that the user hasn't agreed to live with.
  claim every collision in old found {
    result.shown.has(collision) or any judgment in judged else [] {
      judgment.matches(collision) and not judgment.is_exceeded_by(collision)
    }
  }

  // Only a line that says deletes can hide a collision that could delete something.
  claim every collision in old found {
    if could_delete(collision) and not result.shown.has(collision) {
      any judgment in judged else [] { judgment.matches(collision) and judgment.effect is :deletes }
    }
  }

  all = judged else return Findings { shown: found }
  by_key = index_by_key(all)
  found_count = found.size
  var shown = List<Collision>(), worse = Set<Size>()
  for collision in take found {
    invariant every place: Size {
      worse.has(place) == (place < shown.size and is_matched(shown[place], all))
    }

    match verdict(collision, by_key, proof_only(all)) {
      :hidden => continue
      :worse => worse.add(shown.size)
      :unjudged => {}
    }

    shown.push(collision)
  }

  Findings { hidden_count: found_count - shown.size, shown, worse }
}

spec fn is_index(by_key: Map<Phrases, List<read Judgment>>, judged: [Judgment]) -> Bool {
  (every judgment in judged {
    by_key.get(judgment.key()) is some(group) and group.has(judgment)
  })
    and every key, group in by_key {
      group.size > 0 and every judgment in group { judged.has(judgment) and judgment.key() == key }
    }
}

// This borrows the judgments, where `group_by` would copy them and their keys.
fn index_by_key(judged: [Judgment]) -> Map<Phrases, List<read Judgment>> {
  claim is_index(result, judged)

  var by_key = Map<Phrases, List<read Judgment>>()
  for at, judgment in judged {
    invariant is_index(by_key, judged[..at])

    by_key.get_or_insert(judgment.key(), []).push(judgment)
  }

  by_key
}

type Verdict = unjudged | worse | hidden

fn verdict(
  collision: Collision,
  by_key: Map<Phrases, List<read Judgment>>,
  judged: ProofOnly<[Judgment]>,
) -> Verdict {
  proved require is_index(by_key, judged)
  claim (result is :hidden) == is_hidden(collision, judged)
  claim (result is not :unjudged) == is_matched(collision, judged)

  matching = by_key.get(judgments.key_of(collision.phrases())) else return :unjudged
  if matching.any(judgment => judgment.covers(collision)) { :hidden } else { :worse }
}
