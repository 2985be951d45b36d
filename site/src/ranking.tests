import ./helpers { sold, two_days }

type FewUnits = Int where 1 <= it <= 9

test "every product with a part in a step is ranked once, and can be described" (
  drawn: List<(Bool, Product, FewUnits, u8)>,
  step: Step,
) {
  bridge = Bridge(
    drawn.map(
      ((is_later, product, count, price)) => sold(
        if is_later { 1 } else { 0 },
        product,
        count,
        price,
      )
    ),
    two_days,
  )
  ranked = rank(bridge, step).map(it => it.product)
  expect ranked.sorted_by(it => Int(it))
    == Product.all.filter(it => bridge.of(it).amount(step) != 0)
  expect ranked.all(it => not evidence(bridge, step, it).is_empty())
  expect not meaning(bridge, step).is_empty()
}
