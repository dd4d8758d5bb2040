// Turns an order into the files that the shop needs, without writing them.
import ./bend_table { Sheet }
import ./bending_sheet
import ./drawing
import ./length { mm }
import ./order { Order, OrderedSize }
import ./pattern { Pattern }
import ./refusal { Refusal }
import ./sizing

// The files for one size, which share the name `stem`.
pub data Output { stem: Text, cutting_svg: Text, bending_sheet: Text, summary: Text }

// The first fault of each size that can't be made.
pub data RefusedSizes { refusals: List<Refusal> }

pub fn prepare(order: Order, sheet: Sheet) -> List<Output> {
  claim if succeeds { result.size == order.sizes.size }
  claim if succeeds { pattern.unfold never failed and sizing.part_for never failed }
  claim if fails { pattern.unfold failed or sizing.part_for failed }

  // Each size's files are drawn from that size's own pattern.
  claim if succeeds {
    every i, size in order.sizes {
      if sizing.part_for(order, size, sheet) returns part
          and pattern.unfold(part) returns unfolded {
        result[i] == output_for(order, size, unfolded)
      }
    }
  }

  var outputs = List<Output>(), refusals = List<Refusal>()
  for done, size in order.sizes {
    invariant if refusals.is_empty() {
      outputs.size == done and every i in 0..done {
        if sizing.part_for(order, order.sizes[i], sheet) returns part
            and pattern.unfold(part) returns unfolded {
          outputs[i] == output_for(order, order.sizes[i], unfolded)
        }
      }
    }

    unfolded = pattern.unfold(sizing.part_for(order, size, sheet)) catch e {
      refusals.push(Refusal { line: e.line, reason: "size {size.name}: {e.reason}" })
      continue
    }

    outputs.push(output_for(order, size, unfolded))
  }

  if not refusals.is_empty() { fail RefusedSizes { refusals } }
  outputs
}

fn output_for(order: Order, size: OrderedSize, unfolded: Pattern) -> Output {
  stem = "{order.name}-{size.name}"
  bounds = unfolded.outline.bounds()
  Output {
    stem,
    cutting_svg: drawing.cutting_svg(stem, unfolded),
    bending_sheet: bending_sheet.page(stem, size.quantity, unfolded),
    summary: "{stem}: cut {size.quantity}, blank {mm(bounds.x.length())} x {mm(bounds.y.length())} mm",
  }
}
