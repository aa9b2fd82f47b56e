// Says in two sentences which quarry is really cheapest.
import ./rules/measures { Cut }
import ./rules/quarry { Offer }
import ./story { Line }
import ./words

// `offers` has the cheapest slab first. A quarry that has no cost for a slab isn't in it, and may
// have the lowest price of all.
pub fn write(offers: [Offer], standard: Cut) -> Line {
  best = offers.first() else return Line {
    title: "No quarry can be priced yet",
    detail: "Finish a block that has given some good slabs, and its quarry's real cost will show here.",
  }

  cost = words.slab_cost(best.cost, standard)
  second = offers.get(1) else return Line {
    title: "{best.name} costs {cost} a usable slab",
    detail: "Finish a block from another quarry to compare the two.",
  }

  title = if words.slab_cost(second.cost, standard) == cost {
    "{best.name} and {second.name} tie, at {cost} a usable slab"
  } else {
    "{best.name} is really cheapest, at {cost} a usable slab"
  }

  lure = offers.min_by(offer => offer.price.units) else panic("there are two offers")
  if lure.name == best.name {
    return Line {
      title,
      detail: "Of the quarries that can be priced, none charges less for a tonne, either.",
    }
  }

  Line {
    title,
    detail: "{lure.name} looks cheaper, at {words.rupees(lure.price)} a tonne. After freight and waste, its slabs cost {words.slab_cost(lure.cost, standard)} each.",
  }
}
