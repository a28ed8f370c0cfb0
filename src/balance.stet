// Compares the arrows on a box with the outside arrows on its detail sheet.
import ./arrows { Arrow }
import ./bundles { Bundles }

// Each holds a plain arrow, and never a bundle.
pub type Difference =
  | lost(Arrow)   // The box has it, and the detail sheet doesn't.
  | added(Arrow)  // The detail sheet has it, and the box doesn't.

// Differences from two lists are the same if these are equal.
pub fn Difference.keyed(self) -> Difference {
  match self {
    :lost(arrow) => :lost(arrow.keyed())
    :added(arrow) => :added(arrow.keyed())
  }
}

pub fn compare(on_box: [Arrow], on_sheet: [Arrow], bundles: Bundles) -> Set<Difference> {
  claim every arrow: Arrow {
    result.has(:lost(arrow))
      == (bundles.carries(on_box, arrow) and not bundles.carries(on_sheet, arrow))
  }

  claim every arrow: Arrow {
    result.has(:added(arrow))
      == (bundles.carries(on_sheet, arrow) and not bundles.carries(on_box, arrow))
  }

  lost = unmatched(on_box, on_sheet, bundles).map(arrow => Difference.lost(arrow))
  added = unmatched(on_sheet, on_box, bundles).map(arrow => Difference.added(arrow))
  Set.of(lost + added)
}

fn unmatched(arrows: [Arrow], others: [Arrow], bundles: Bundles) -> List<Arrow> {
  claim every arrow: Arrow {
    result.has(arrow) == (bundles.carries(arrows, arrow) and not bundles.carries(others, arrow))
  }

  matched = bundles.expand_all(others)
  bundles.expand_all(arrows).keys().filter(arrow => not matched.has(arrow))
}
