// Finds clashes, where a subject falls under two kinds on one exclusive line. A broad kind such as
// Bundle may be on thousands of lines, which would be too many to try for each category below it.
import ./definitions { Definitions, Exclusion, LineNumber }
import ./facts { Facts, are_ready, covers, is_ready }
import ./inference { Step }
import ./multimap { Multimap }
import ./terms { TermId, shorter }

// A kind is busy if it's on more than `few` lines. `by_pair` has the first line that two busy kinds
// share.
pub type ExclusiveLines {
  pub readonly stated: read Definitions,
  few: Int,
  by_kind: Multimap<TermId, LineNumber>,
  by_line: Multimap<LineNumber, TermId>,
  by_pair: Map<(TermId, TermId), LineNumber>,
}
  claim every each: Exclusion {
    @by_kind.get(each.kind).has(each.line) == @stated.exclusions.has(each)
  }
  claim every each in @stated.exclusions { @by_line.get(each.line).has(each.kind) }
  claim every pair, line in @by_pair { share(@stated, line, pair.0, pair.1) }
  claim every line: LineNumber {
    every kind: TermId {
      every other: TermId {
        if share(@stated, line, kind, other)
            and @by_kind.get(kind).size > @few
            and @by_kind.get(other).size > @few {
          @by_pair.has((kind, other))
        }
      }
    }
  }

// Whether the line says that these two exclude each other.
fn share(stated: Definitions, line: LineNumber, kind: TermId, other: TermId) -> Bool {
  kind != other
    and stated.exclusions.has(Exclusion { line, kind })
    and stated.exclusions.has(Exclusion { line, kind: other })
}

pub fn ExclusiveLines.new(stated: Definitions) -> ExclusiveLines {
  claim identical(result.stated, stated)

  // With this limit, there can't be more pairs of busy kinds than there are exclusions.
  few = stated.exclusions.size.isqrt()
  by_kind = Multimap.of(stated.exclusions.keys().map(each => (each.kind, each.line)))
  by_line = Multimap.of(stated.exclusions.keys().map(each => (each.line, each.kind)))
  busy = stated.exclusions.keys().filter(each => by_kind.get(each.kind).size > few)
  ExclusiveLines { stated, few, by_kind, by_line, by_pair: first_shared_lines(stated, busy) }
}

fn first_shared_lines(stated: Definitions, busy: [Exclusion]) -> Map<(TermId, TermId), LineNumber> {
  proved require every each in busy { stated.exclusions.has(each) }

  claim every pair, line in result { share(stated, line, pair.0, pair.1) }
  claim every first in busy {
    every second in busy {
      if first.line == second.line and first.kind != second.kind {
        result.has((first.kind, second.kind))
      }
    }
  }

  by_line = Multimap.of(busy.map(each => (each.line, each.kind)))
  var lines = Map<(TermId, TermId), LineNumber>()
  for at, each in busy {
    invariant every done in busy[..at] {
      every other in by_line.get(done.line) { other == done.kind or lines.has((done.kind, other)) }
    }

    add_pairs(edit lines, each, by_line.get(each.line))
  }

  lines
}

fn add_pairs(edit lines: Map<(TermId, TermId), LineNumber>, each: Exclusion, others: [TermId]) {
  claim every pair, _ in old lines { lines.has(pair) }
  claim every other in others { other == each.kind or lines.has((each.kind, other)) }
  claim every pair, line in lines {
    (old lines).get(pair) == line
      or (line == each.line and pair.0 == each.kind and pair.1 != each.kind and others.has(pair.1))
  }

  for other in others {
    if other != each.kind { _ = lines.get_or_insert((each.kind, other), each.line) }
  }
}

// Returns the steps that make the subject impossible by one line that has the kind, if any does.
pub fn ExclusiveLines.clashes(self, known: Facts, subject: TermId, kind: TermId) -> List<Step> {
  proved require known.has(:under(subject, kind))

  claim are_ready(@stated, known, result)
  claim every step: Step {
    if step is :excluded(..)
        and step.premises().has(:under(subject, kind))
        and is_ready(@stated, known, step) {
      covers(result, step)
    }
  }

  lines = @to_try(kind, known.kinds_of(subject))
  for at, line in lines {
    invariant every done in lines[..at] {
      every other: TermId {
        not (known.has(:under(subject, other)) and share(@stated, done, kind, other))
      }
    }

    steps = @clashes_by_line(known, subject, kind, line)
    if not steps.is_empty() { return steps }
  }

  // The lines that were tried stand for all the others, so there's no clash on any.
  prove every other: TermId {
    every line: LineNumber {
      not (known.has(:under(subject, other)) and share(@stated, line, kind, other))
    }
  }

  []
}

fn ExclusiveLines.clashes_by_line(
  self,
  known: Facts,
  subject: TermId,
  kind: TermId,
  line: LineNumber,
) -> List<Step> {
  proved require known.has(:under(subject, kind)), @stated.exclusions.has(Exclusion { line, kind })

  claim are_ready(@stated, known, result)
  claim every step in result { step.conclusion() == :impossible(subject) }
  claim every first: TermId {
    every second: TermId {
      if (kind == first or kind == second)
          and is_ready(@stated, known, :excluded(subject, first, second, line)) {
        result.has(:excluded(subject, first, second, line))
      }
    }
  }

  candidates = shorter(@by_line.get(line), known.kinds_of(subject))

  // This only makes the proof quicker.
  prove every first: TermId {
    every second: TermId {
      if is_ready(@stated, known, :excluded(subject, first, second, line)) {
        candidates.has(first) and candidates.has(second)
      }
    }
  }

  candidates.filter_map(other => {
    is_excluded = other != kind and @stated.exclusions.has(Exclusion { line, kind: other })
    if not (is_excluded and known.has(:under(subject, other))) { return none }
    Step.excluded(subject, min(kind, other), max(kind, other), line)
  })
}

// Returns lines that have the kind, in order. They include one for each of the others that it
// excludes.
fn ExclusiveLines.to_try(self, kind: TermId, others: [TermId]) -> List<LineNumber> {
  claim every line in result { @stated.exclusions.has(Exclusion { line, kind }) }
  claim every other in others {
    every line: LineNumber {
      if share(@stated, line, kind, other) {
        any tried in result { share(@stated, tried, kind, other) }
      }
    }
  }

  lines = @by_kind.get(kind)
  if lines.size <= @few { return copy lines }
  others.filter_map(other => @first_shared_line(kind, other)).sorted()
}

fn ExclusiveLines.first_shared_line(self, busy: TermId, other: TermId) -> LineNumber? {
  proved require @by_kind.get(busy).size > @few

  claim match result {
    some(line) => share(@stated, line, busy, other)
    none => every line: LineNumber { not share(@stated, line, busy, other) }
  }

  lines = @by_kind.get(other)
  if lines.size > @few { return @by_pair.get((busy, other)) }
  lines.first_where(line => share(@stated, line, busy, other))
}
