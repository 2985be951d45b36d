part of bridge

// Adding up the products' sales gives the pool that the order lines do, by induction on `count`.
proof fn pools_agree(products: [Sales], count: Int, lines: [OrderLine], question: Question) {
  require 0 <= count <= products.size and products.size == Product.all.size
  require every product: Product {
    are_sales_of(product, products[Int(product)], lines, question)
  }

  spec base = question.base
  spec comparison = question.comparison
  spec filter = question.filter
  spec done = products[..count]
  spec pooled = Product.all[..count].filter(it => is_sold_in_both(it, lines, question))
  claim done.sum(it => if it.is_in_both() { it.base.units } else { 0 })
    == pooled.sum(it => units_of(it, lines, base, filter))
  claim done.sum(it => if it.is_in_both() { it.base.revenue } else { 0 })
    == pooled.sum(it => revenue_of(it, lines, base, filter))
  claim done.sum(it => if it.is_in_both() { it.comparison.units } else { 0 })
    == pooled.sum(it => units_of(it, lines, comparison, filter))
  claim done.sum(it => if it.is_in_both() { it.comparison.revenue } else { 0 })
    == pooled.sum(it => revenue_of(it, lines, comparison, filter))

  if count > 0 {
    pools_agree(products, count - 1, lines, question)
    prove are_sales_of(Product.all[count - 1], products[count - 1], lines, question)
  }
}
