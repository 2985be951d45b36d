// What Kestrel Coffee, a made-up roaster, sells and where it sells it.

pub table Region | label: Str {
  northeast      | "Northeast"
  south          | "South"
  midwest        | "Midwest"
  west           | "West"
}

pub table Channel | label: Str {
  online          | "Online"
  shops           | "Own shops"
  grocery         | "Grocery"
  wholesale       | "Wholesale"
}

pub table Category | label: Str {
  origins          | "Single origins"
  blends           | "Blends"
  tea              | "Tea"
  cold             | "Cold brew"
  gear             | "Brewing gear"
}

pub table Product | label: Str              | category: Category {
  ethiopia        | "Ethiopia Guji"         | :origins
  kenya           | "Kenya Nyeri"           | :origins
  colombia        | "Colombia Huila"        | :origins
  guatemala       | "Guatemala Antigua"     | :origins
  sumatra         | "Sumatra Gayo"          | :origins
  panama          | "Panama Geisha"         | :origins
  rwanda          | "Rwanda Huye"           | :origins
  house           | "House Blend"           | :blends
  espresso        | "Espresso No. 4"        | :blends
  breakfast       | "Breakfast Roast"       | :blends
  french          | "French Roast"          | :blends
  decaf           | "Evening Decaf"         | :blends
  holiday         | "Holiday Blend"         | :blends
  everyday        | "Everyday Ground"       | :blends
  earl_grey       | "Earl Grey"             | :tea
  sencha          | "Sencha"                | :tea
  chai            | "Masala Chai"           | :tea
  matcha          | "Ceremonial Matcha"     | :tea
  rooibos         | "Vanilla Rooibos"       | :tea
  concentrate     | "Cold Brew Concentrate" | :cold
  pouches         | "Steeping Pouches"      | :cold
  tonic           | "Summer Espresso Tonic" | :cold
  oat_latte       | "Oat Latte 4-Pack"      | :cold
  dripper         | "Ceramic Dripper"       | :gear
  press           | "French Press"          | :gear
  grinder         | "Hand Grinder"          | :gear
  filters         | "Paper Filters"         | :gear
  moka            | "Moka Pot"              | :gear
  tumbler         | "Travel Tumbler"        | :gear
}
