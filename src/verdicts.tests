// Checks what's said of random parts against the plain model: a part that can be made is accepted,
// and a refusal gives a real fault, with the right line, names and distances.
import ./faults
import ./part { Part }
import ./pattern
import ./random_parts { Recipe }
import ./tabbed_parts

fn checked_verdict(part: Part) -> Text {
  expected = faults.of(part)
  _ = pattern.unfold(part) catch e {
    verdict = "{e.line}: {e.reason}"
    expect expected.has(verdict)
    return verdict
  }

  expect expected == []
  "accepted"
}

test "a part is refused just when it has a fault, and the refusal names one" (seed: u64) {
  for part in random_parts.attempts(seed) { _ = checked_verdict(part) }
}

test "the same holds for 100 fixed seeds, which get every kind of verdict often" {
  set_time_limit(120s)
  var verdicts = List<Text>()
  for seed in 0..100 {
    verdicts.append(random_parts.attempts(u64(seed)).map(checked_verdict))
  }

  kinds = [
    "accepted",
    "the height of flap",
    "isn't a stretch of",
    "along the edge of",
    "is too narrow",
    "but its bends need",
    "in the flat pattern",
    "once the part is folded",
    "needs a diameter",
    "is off that face",
    "cuts into the bend",
    "from the bend",
    "breaks through",
    "runs into the hole",
  ]
  expect kinds.filter(kind => verdicts.count(verdict => verdict.contains(kind)) < 20) == []
}

test "with a shop's limits too, a part is refused just when it has a fault" (seed: u64) {
  for part in random_parts.attempts(seed, Recipe { has_limits: true }) { _ = checked_verdict(part) }
}

test "the same holds for 100 fixed seeds, which break each limit often" {
  set_time_limit(120s)
  var verdicts = List<Text>()
  for seed in 0..100 {
    verdicts.append(
      random_parts.attempts(u64(seed), Recipe { has_limits: true }).map(checked_verdict)
    )
  }

  kinds = [
    "accepted",
    "can't be bent: the height",
    "can't be bent: the width",
    "can't be bent: the depth",
    "has metal only",
    "from an edge or a relief",
    "from the hole on line",
  ]
  expect kinds.filter(kind => verdicts.count(verdict => verdict.contains(kind)) < 20) == []
}

fn verdicts_with_shapes(seed: u64) -> List<Text> {
  random_parts.attempts(seed, Recipe { has_limits: seed % 4 != 0, has_shapes: true })
    .filter(part => not part.openings.is_empty())
    .map(checked_verdict)
}

test "with slots and cutouts too, a part is refused just when it has a fault" (seed: u64) {
  _ = verdicts_with_shapes(seed)
}

test "the same holds for 600 fixed seeds, in which both break every rule for holes" {
  set_time_limit(120s)
  var verdicts = List<Text>()
  for seed in 0..600 { verdicts.append(verdicts_with_shapes(u64(seed))) }

  rules = [
    "needs a width",
    "needs a height",
    "is off that face",
    "cuts into the bend",
    "from the bend",
    "breaks through",
    "runs into the hole",
    "runs into the slot",
    "runs into the cutout",
    "from an edge or a relief",
    "from the cutout on line",
  ]
  for kind in [": the slot at", ": the cutout at"] {
    own = verdicts.filter(verdict => verdict.contains(kind))
    expect rules.filter(rule => own.count(verdict => verdict.contains(rule)) < 5) == []
  }
}

fn verdicts_with_kerf(seed: u64) -> List<Text> {
  random_parts.attempts(seed, Recipe {
    has_limits: seed % 2 == 0,
    has_shapes: true,
    has_kerf: true,
  }).map(checked_verdict)
}

test "with a kerf too, a part is refused just when it has a fault" (seed: u64) {
  _ = verdicts_with_kerf(seed)
}

test "the same holds for 100 fixed seeds, in which the kerf is often too wide" {
  set_time_limit(120s)
  var verdicts = List<Text>()
  for seed in 0..100 { verdicts.append(verdicts_with_kerf(u64(seed))) }

  kinds = ["accepted", "needs a diameter", "needs a height", "and base is", "and f1 is"]
  expect kinds.filter(kind => verdicts.count(verdict => verdict.contains(kind)) < 20) == []
}

test "a face that runs into another is refused just when it doesn't fit an opening" (seed: u64) {
  _ = checked_verdict(tabbed_parts.of(seed))
}

test "the same holds for 3000 fixed parts, in which each kind of opening often fits and often doesn't" {
  set_time_limit(120s)
  var verdicts = List<(Text, Bool, Text)>()
  for seed in 0..3000 {
    part = tabbed_parts.of(u64(seed))
    [opening] = part.openings else continue
    verdicts.push((opening.form.kind(), opening.face == 0, checked_verdict(part)))
  }

  for kind in ["hole", "slot", "cutout"] {
    for is_in_base in [true, false] {
      own = verdicts.filter(verdict => verdict.0 == kind and verdict.1 == is_in_base)
      expect own.count(verdict => verdict.2 == "accepted") >= 20
      expect own.count(verdict => verdict.2.ends_with("once the part is folded")) >= 20
    }
  }
}
