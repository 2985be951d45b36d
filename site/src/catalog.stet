// The names that order lines refer to. Each is known by its place in its list.

// The split's rounding relies on this limit.
pub const max_products = 2000

pub type Region = Size
pub type Channel = Size
pub type Category = Size
pub type Product = Size

pub data Listing { name: Text, category: Category }

// Each list is in the order in which the page shows it.
pub data Catalog {
  regions: List<Text>,
  channels: List<Text>,
  categories: List<Text>,
  products: List<Listing>,
} where products.size <= max_products
