import ./fixtures { Deal, tangle_of }
import ./cover { Layer }
import ./market { layer_step }

test "an insurer keeps each pound of its frames that none of its own layers holds" (
  frames: [(Seat?, u8); frames_per_shaft],
  deals: List<Deal>,
) {
  var book = Book([0; frames_per_shaft])
  for place, (insurer, size) in frames {
    book.frames[place] = Listing {
      value: layer_step * (2 + Int(size) % 5),
      policy: insurer.map(seat => Quote { seat, premium: 1 }),
    }
  }

  for contract in tangle_of(deals).contracts {
    layer = Layer { from: layer_step * contract.layer.from, to: layer_step * contract.layer.to }
    book.cover.add(Contract { ..contract, layer })
  }

  for seat in insurers.seats {
    bought = book.cover.contracts.filter(contract => contract.buyer == seat)
    insured =
      book.frames.filter(listing => listing.policy?.seat == seat).sum(listing => listing.value)
    var kept = 0, above_allowance = 0
    for pound in 1..=insured {
      if bought.any(contract => contract.layer.from < pound <= contract.layer.to) { continue }
      kept += 1
      if kept > 300 { above_allowance += 1 }
    }

    expect (book.insured_value(seat), book.kept(seat)) == (insured, kept)
    expect 2 * book.levy(seat) == above_allowance
  }
}
