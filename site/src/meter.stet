// A thin bar for one amount, on a scale that fits them all. A loss runs left from zero.
pub view Meter(amount: Int, among: [Int]) {
  live low = min(0, among.min() else 0)
  live span = F64(max(1, among.max() else 0) - @low)

  <span class="meter" aria-hidden="true">
    <span
      style.left="{100.0 * F64(min(0, amount) - @low) / @span}%"
      style.width="{100.0 * F64(amount.abs()) / @span}%"
    ></span>
  </span>
}
