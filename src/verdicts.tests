// Checks what's said of random parts against the plain model: a part that can be made is accepted,
// and a refusal gives a real fault, with the right line, names and distances.
import ./faults
import ./part { Part }
import ./pattern
import ./random_parts { Recipe, attempts }
import ./tabbed_parts

fn checked_verdict(part: Part) -> Text {
  expected = faults.of(part)
  _ = pattern.unfold(part) catch e {
    verdict = "{e.line}: {e.reason}"
    expect expected.has(verdict)
    return verdict
  }

  expect expected == []
  "accepted"
}

// Each family of random parts tries some of the rules hardest.
type Family = plain | limits | shapes | kerf | tabs

fn Family.parts(self, seed: u64) -> List<Part> {
  match self {
    :plain => attempts(seed)
    :limits => attempts(seed, Recipe { has_limits: true })
    :shapes => attempts(seed, Recipe { has_limits: seed % 4 != 0, has_shapes: true })
      .filter(part => not part.openings.is_empty())
    :kerf => attempts(seed, Recipe { has_limits: seed % 2 == 0, has_shapes: true, has_kerf: true })
    :tabs => List.filled_by(5, i => tabbed_parts.of(seed *% 5 +% u64(i)))
  }
}

test "a part is refused just when it has a fault, and the refusal names one" (seed: u64) {
  for part in each(Family.all).parts(seed) { _ = checked_verdict(part) }
}

// The rest check the verdicts for fixed seeds, and that each family reaches the rules that it's
// for.

fn Family.fixed_parts(self, seeds: Size) -> List<Part> {
  List.filled_by(seeds, seed => u64(seed)).flat_map(seed => @parts(seed))
}

// The phrases that are in fewer than this many of the verdicts.
fn rarer_than(times: Int, verdicts: [Text], phrases: [Str]) -> List<Text> {
  phrases
    .filter(phrase => verdicts.count(verdict => verdict.contains(phrase)) < times)
    .map(phrase => copy phrase)
}

test "parts with only flaps and holes get the model's verdicts, and each kind often" {
  set_time_limit(120s)
  kinds = [
    "accepted",
    "the height of flap",
    "isn't a stretch of",
    "along the edge of",
    "is too narrow",
    "but its bends need",
    "in the flat pattern",
    "once the part is folded",
    "needs a diameter",
    "is off that face",
    "cuts into the bend",
    "from the bend",
    "breaks through",
    "runs into the hole",
  ]
  expect rarer_than(20, Family.plain.fixed_parts(100).map(checked_verdict), kinds) == []
}

test "parts with a shop's limits get the model's verdicts, and break each limit often" {
  set_time_limit(120s)
  kinds = [
    "accepted",
    "can't be bent: the height",
    "can't be bent: the width",
    "can't be bent: the depth",
    "has metal only",
    "from an edge or a relief",
    "from the hole on line",
  ]
  expect rarer_than(20, Family.limits.fixed_parts(100).map(checked_verdict), kinds) == []
}

test "slots and cutouts get the model's verdicts, and both break every rule for openings" {
  set_time_limit(120s)
  verdicts = Family.shapes.fixed_parts(600).map(checked_verdict)
  rules = [
    "needs a width",
    "needs a height",
    "is off that face",
    "cuts into the bend",
    "from the bend",
    "breaks through",
    "runs into the hole",
    "runs into the slot",
    "runs into the cutout",
    "from an edge or a relief",
    "from the cutout on line",
  ]
  for kind in [": the slot at", ": the cutout at"] {
    expect rarer_than(5, verdicts.filter(verdict => verdict.contains(kind)), rules) == []
  }
}

test "parts with a kerf get the model's verdicts, and it's often too wide" {
  set_time_limit(120s)
  kinds = ["accepted", "needs a diameter", "needs a height", "and base is", "and f1 is"]
  expect rarer_than(20, Family.kerf.fixed_parts(100).map(checked_verdict), kinds) == []
}

test "tabs get the model's verdicts, and each kind of opening often fits and often doesn't" {
  set_time_limit(120s)

  // These are by the opening's kind, and whether it's in the base.
  var verdicts = Map<(Text, Bool), List<Text>>()
  for part in Family.tabs.fixed_parts(600) {
    [opening] = part.openings else continue
    verdicts.get_or_insert((opening.form.kind(), opening.face == 0), []).push(checked_verdict(part))
  }

  expect verdicts.size == 3 * 2
  for _, own in verdicts {
    expect rarer_than(20, own, ["accepted", "once the part is folded"]) == []
  }
}
