// Where the cloth spills: the edges that it slopes toward, and so sheds water all along.
import ./banks { Bank }
import ./design { Height }
import ./geometry { Link }
import ./plan { Plan }
import ./slopes { Corner }

// A cord on the rim, seen from one end. `inner` is the bank's corner for that end.
pub data Eave { cord: Link, bank: Bank, inner: Corner }

// Whether the cloth may slope outward across the cord.
pub fn Eave.spills(self, plan: Plan, heights: [Height]) -> Bool {
  if @bank.is_ruled { return @inner.least_rise(@cord, heights) > 0.0 }
  not @bank.stays_low(plan, @cord, heights, corner => corner.least_rise(@cord, heights) <= 0.0)
}

spec fn has_eave(eaves: [List<Eave>], node: Size, wanted: Eave) -> Bool {
  node < eaves.size and any eave in eaves[node] { identical(eave, wanted) }
}

spec fn has_bank(eaves: [List<Eave>], cord: Link, bank: Bank) -> Bool {
  has_eave(eaves, cord.from, Eave { cord, bank, inner: bank.start })
    and has_eave(eaves, cord.to, Eave { cord, bank, inner: bank.end })
}

// Each of the panel's first `count` sides that's on the rim has its eaves.
pub spec fn has_eaves(plan: Plan, eaves: [List<Eave>], index: Size, count: Int) -> Bool {
  panel = plan.panels[index]
  every at: Size {
    if at < count and at < panel.nodes.size and plan.rim.sides().has(panel.side(at).reversed()) {
      has_bank(eaves, panel.side(at), Bank(plan, index, at))
    }
  }
}

fn add_eave(edit eaves: List<List<Eave>>, node: Size, eave: Eave) {
  claim has_eave(eaves, node, eave)
  claim identical(eaves, (old eaves).with_item_at(node, (old eaves)[node] + [eave]))

  eaves[node].push(eave)
}

fn add_eaves(edit eaves: List<List<Eave>>, cord: Link, bank: Bank) {
  claim has_bank(eaves, cord, bank)
  claim every other: Link {
    every kept: Bank {
      if has_bank(old eaves, other, kept) { has_bank(eaves, other, kept) }
    }
  }

  claim eaves.size == (old eaves).size and every node, had in old eaves {
    node == cord.from or node == cord.to or had.size == eaves[node].size
  }

  add_eave(edit eaves, cord.from, Eave { cord, bank, inner: bank.start })
  add_eave(edit eaves, cord.to, Eave { cord, bank, inner: bank.end })
}

// The eaves at each node.
pub fn find_eaves(plan: Plan, rim: Set<Link>) -> List<List<Eave>> {
  proved require every side in rim {
    plan.rim.nodes.has(side.from) and plan.rim.nodes.has(side.to)
  }

  proved require every side: Link { rim.has(side) == plan.rim.sides().has(side) }
  claim result.size == plan.points.size
  claim every node, found in result { found.is_empty() or plan.rim.nodes.has(node) }
  claim every index, panel in plan.panels { has_eaves(plan, result, index, panel.nodes.size) }

  var eaves = List.filled(plan.points.size, List<Eave>())
  for index, panel in plan.panels {
    for at in 0..panel.nodes.size {
      side = panel.side(at)
      if rim.has(side.reversed()) { add_eaves(edit eaves, side, Bank(plan, index, at)) }
    }
  }

  eaves
}
