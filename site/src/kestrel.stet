// What Kestrel Coffee, a made-up roaster, sells and where it sells it.

pub table Region | label: Str {
  northeast      | "Northeast"
  south          | "South"
  midwest        | "Midwest"
  west           | "West"
}

pub table Channel | label: Str {
  online          | "Online"
  shops           | "Own shops"
  grocery         | "Grocery"
  wholesale       | "Wholesale"
}

pub table Category | label: Str {
  origins          | "Single origins"
  blends           | "Blends"
  tea              | "Tea"
  cold             | "Cold brew"
  gear             | "Brewing gear"
}

// A link calls each of those by its row's name, such as `shops` for "Own shops". So a row can't be
// renamed without breaking the links that were already sent.
const link_names = Map.of(
  Region.all.map(it => (it.label, it.name))
    + Channel.all.map(it => (it.label, it.name))
    + Category.all.map(it => (it.label, it.name)),
  ((label, name)) => ("{label}", "{name}"),
)

pub fn link_name(label: Str) -> Text {
  link_names.get(label) else panic("{label} isn't one of the sample's names")
}

pub table Product | label: Str              | category: Category {
  ethiopia        | "Ethiopia Guji"         | :origins
  kenya           | "Kenya Nyeri"           | :origins
  colombia        | "Colombia Huila"        | :origins
  guatemala       | "Guatemala Antigua"     | :origins
  sumatra         | "Sumatra Gayo"          | :origins
  panama          | "Panama Geisha"         | :origins
  rwanda          | "Rwanda Huye"           | :origins
  house           | "House Blend"           | :blends
  espresso        | "Espresso No. 4"        | :blends
  breakfast       | "Breakfast Roast"       | :blends
  french          | "French Roast"          | :blends
  decaf           | "Evening Decaf"         | :blends
  holiday         | "Holiday Blend"         | :blends
  everyday        | "Everyday Ground"       | :blends
  earl_grey       | "Earl Grey"             | :tea
  sencha          | "Sencha"                | :tea
  chai            | "Masala Chai"           | :tea
  matcha          | "Ceremonial Matcha"     | :tea
  rooibos         | "Vanilla Rooibos"       | :tea
  concentrate     | "Cold Brew Concentrate" | :cold
  pouches         | "Steeping Pouches"      | :cold
  tonic           | "Summer Espresso Tonic" | :cold
  oat_latte       | "Oat Latte 4-Pack"      | :cold
  dripper         | "Ceramic Dripper"       | :gear
  press           | "French Press"          | :gear
  grinder         | "Hand Grinder"          | :gear
  filters         | "Paper Filters"         | :gear
  moka            | "Moka Pot"              | :gear
  tumbler         | "Travel Tumbler"        | :gear
}
